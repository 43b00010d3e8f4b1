// Sets up the evenings that the scenes take place at.
import time
import server/scenarios { TestClient }
import ./account { joined }
import ./evenings { Details }
import ./people { invited }
import ./seats
import ./state { Title }

// An evening and its host.
pub data Party { id: Text, host: TestClient }

pub fn details(title: Title, day: Int = 1) -> Details {
  date = time.Date.of(2027, 3, day) else panic("not a day in March")
  Details { title, date, stakes: :classic }
}

pub fn host_named(name: Str) -> TestClient { invited(name, :host).0 }

// Hana's evening, with nothing in it yet.
pub fn planned() -> Party {
  host = host_named("hana")
  Party { id: host.send(Server.evenings.plan(details("Harvest"))), host }
}

pub fn Party.code(self) -> Text {
  @host.send(Server.evenings.summary(@id)).code else panic("the host is given the code")
}

// Has someone create an account and take a seat.
pub fn Party.seat(self, name: Str) -> TestClient {
  taster = joined(name)
  _ = taster.send(Server.seats.join(@code()))
  taster
}

pub fn Party.taster_id(self, name: Str) -> Text {
  guests = @host.send(Server.seats.guest_list(@id))
  copy ((guests.seated + guests.removed).first_where(it => it.name == name)
    else panic("not here")).id
}
