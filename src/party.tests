// Sets up the evenings that the scenes take place at.
import calls { ExportCall, Seen }
import time
import server/scenarios { TestClient }
import ../share/tree { Place, PlaceName }
import ./account { joined }
import ./evenings { Details }
import ./people { invited }
import ./places
import ./seats
import ./state { Title }

// An evening and its host.
pub data Party { id: Text, host: TestClient }

pub fn details(title: Title, day: Int = 1) -> Details {
  date = time.Date.of(2027, 3, day) else panic("not a day in March")
  Details { title, date, stakes: :classic }
}

pub fn host_named(name: Str) -> TestClient { invited(name, :host).0 }

// Hana's evening, with nothing in it yet.
pub fn planned() -> Party {
  host = host_named("hana")
  Party { id: host.send(Server.evenings.plan(details("Harvest"))), host }
}

pub fn Party.code(self) -> Text {
  @host.send(Server.evenings.summary(@id)).code else panic("the host is given the code")
}

// Has someone create an account and take a seat.
pub fn Party.seat(self, name: Str) -> TestClient {
  taster = joined(name)
  _ = taster.send(Server.seats.join(@code()))
  taster
}

pub fn Party.taster_id(self, name: Str) -> Text {
  guests = @host.send(Server.seats.guest_list(@id))
  copy ((guests.seated + guests.removed).first_where(it => it.name == name)
    else panic("not here")).id
}

// ## The tree

pub fn Party.places(self) -> List<Place> { @host.send(Server.places.list(@id)) }

// Returns the id of the place that has this name.
pub fn Party.place(self, name: Str) -> Text {
  copy (@places().first_where(place => place.name == name) else panic("not on the tree")).id
}

// The call that removes a place, from a screen that's up to date now.
pub fn Party.removal(self, name: Str) -> ExportCall<()> {
  id = @place(name)
  Server.places.remove(@id, id, Seen.of(tree.branch(@places(), id)))
}

pub fn Party.plant(self) {
  for country in ["France", "Italy"] { @add_place(none, country) }
  for (parent, name) in [
    ("France", "Burgundy"),
    ("Burgundy", "Chablis"),
    ("Burgundy", "Meursault"),
    ("France", "Loire"),
    ("Loire", "Sancerre"),
    ("Italy", "Piedmont"),
    ("Piedmont", "Barolo"),
  ] {
    @add_place(@place(parent), name)
  }
}

fn Party.add_place(self, parent_id: Text?, name: Str) {
  valid_name = PlaceName.of(Text(name)) else panic("not a name")
  _ = @host.send(Server.places.add(@id, parent_id, valid_name))
}
