// Sets up the evenings that the scenes take place at.
import calls { Edit, ExportCall, Seen }
import time
import server/scenarios { TestClient, anonymous, as_user }
import ../../share/names { PlaceName, UserName }
import ../../share/scoring { Stakes }
import ../../share/tree { Place }
import ../account
import ../cellar { Contents, Record }
import ../evenings
import ../evenings { Details }
import ../flight { ShownBottle }
import ../guessing
import ../guests
import ../people
import ../places
import ../planting
import ../seat_keys
import ../seat_names
import ../seats
import ../serving
import ../standings
import ../state { BottleNumber, Remark, Title }
import ./accounts { host_named, joined, signed_in }

// An evening and its host.
pub data Party { id: Text, host: TestClient }

pub fn details(title: Title, day: Int = 1, stakes: Stakes = :classic) -> Details {
  date = time.Date.of(2027, 3, day) else panic("not a day in March")
  Details { title, date, stakes }
}

// ## Evenings to start from

pub fn planned_by(host: TestClient, chosen: Details) -> Party {
  Party { id: host.send(Server.evenings.plan(chosen)), host: copy host }
}

// Hana's evening, with nothing in it yet.
pub fn planned(stakes: Stakes = :classic) -> Party {
  planned_by(host_named("hana"), details("Harvest", stakes: stakes))
}

pub fn hugos_evening() -> Party { planned_by(host_named("hugo"), details("Vendange")) }

// Hana's evening, with the small tree and the three bottles that `stock` gives it.
pub fn stocked(stakes: Stakes = :classic) -> Party {
  party = planned(stakes)
  party.stock()
  party
}

// Hana's evening on the classic map, with a bottle from each of these places, numbered from 1.
pub fn on_classic_map(origins: [Str], stakes: Stakes = :classic) -> Party {
  party = planned(stakes)
  party.host.send(Server.planting.use_classic_map(party.id))
  for i, origin in origins { party.add_bottle(i + 1, origin) }
  party
}

// ## The end

pub fn Party.finish(self) { @host.send(Server.evenings.finish(@id)) }

// ## The door and the seats

pub fn Party.code(self) -> Text {
  @host.send(Server.evenings.summary(@id)).code else panic("the host is given the code")
}

// Has someone create an account and take a seat.
pub fn Party.seat(self, name: Str) -> TestClient {
  taster = joined(name)
  evening_id = taster.send(Server.seats.join(@code()))
  expect evening_id == @id
  taster
}

// Has a visitor walk in and take a seat, as their page would.
pub fn Party.walk_in(self, name: Str) -> TestClient {
  guest = @arrive(name)
  expect guest.send(Server.guests.take_seat(@code(), name)) == @id
  guest
}

// A guest who has been signed in, and has yet to take their seat.
pub fn Party.arrive(self, name: Str) -> TestClient {
  as_user(name).with_login(anonymous().post_call(Server.guests.walk_in(@code(), name)))
}

pub fn Party.taster_id(self, name: Str) -> Text {
  listed = @host.send(Server.seats.guest_list(@id))
  copy ((listed.seated + listed.removed).first_where(it => it.name == name)
    else panic("not here")).id
}

// The call that renames a taster's seat, from a screen that's up to date now.
pub fn Party.renaming(self, taster: TestClient, name: Str) -> ExportCall<UserName> {
  was = taster.send(Server.evenings.summary(@id)).seat_name else panic("they have no seat")
  Server.seat_names.rename(@id, Edit.of(was, UserName.of(Text(name)) else panic("not a name")))
}

pub fn Party.seated_names(self) -> List<Text> {
  @host.send(Server.seats.guest_list(@id)).seated.map(taster => taster.name)
}

pub fn Party.remove_taster(self, name: Str) {
  @host.send(Server.seats.set_seat(@id, @taster_id(name), :removed))
}

pub fn Party.let_back(self, name: Str) {
  @host.send(Server.seats.set_seat(@id, @taster_id(name), :seated))
}

pub fn Party.close_door(self) { @host.send(Server.seats.set_door(@id, true)) }
pub fn Party.open_door(self) { @host.send(Server.seats.set_door(@id, false)) }

// ## The tree

pub fn Party.places(self) -> List<Place> { @host.send(Server.places.list(@id)) }

// Returns the id of the place that has this name.
pub fn Party.place(self, name: Str) -> Text {
  copy (@places().first_where(place => place.name == name) else panic("not on the tree")).id
}

// The call that removes a place, from a screen that's up to date now.
pub fn Party.removal(self, name: Str) -> ExportCall<()> {
  id = @place(name)
  Server.places.remove(@id, id, Seen.of(tree.branch(@places(), id)))
}

pub fn Party.plant(self) {
  for country in ["France", "Italy"] { @add_place(none, country) }
  for (parent, name) in [
    ("France", "Burgundy"),
    ("Burgundy", "Chablis"),
    ("Burgundy", "Meursault"),
    ("France", "Loire"),
    ("Loire", "Sancerre"),
    ("Italy", "Piedmont"),
    ("Piedmont", "Barolo"),
  ] {
    @add_place(@place(parent), name)
  }
}

pub fn Party.add_place(self, parent_id: Text?, name: Str) {
  valid_name = PlaceName.of(Text(name)) else panic("not a name")
  _ = @host.send(Server.places.add(@id, parent_id, valid_name))
}

// ## The bottles

// The last is only known to be from the Loire.
pub fn Party.stock(self) {
  @plant()
  @host.send(Server.cellar.add(@id, 1, Contents { ..@contents("Chablis"), label: "Raveneau 2020" }))
  @add_bottle(2, "Barolo")
  @add_bottle(3, "Loire")
}

pub fn Party.add_bottle(self, number: Int, place: Str) {
  valid_number = BottleNumber.of(number) else panic("not a bottle's number")
  @host.send(Server.cellar.add(@id, valid_number, @contents(place)))
}

pub fn Party.contents(self, place: Str) -> Contents {
  Contents { place_id: @place(place), label: "" }
}

pub fn Party.bottle(self, viewer: TestClient, number: BottleNumber) -> ShownBottle {
  viewer.send(Server.flight.one(@id, number))
}

// A bottle as the host's screen has it now.
pub fn Party.seen(self, number: BottleNumber) -> Seen<Record> {
  wine = @bottle(@host, number).wine else panic("the host sees every wine")
  Seen.of(Record { number, contents: wine.contents })
}

pub fn Party.correction(self, number: BottleNumber, place: Str) -> ExportCall<Contents> {
  Server.cellar.correct(@id, number, Edit.of(@seen(number).value.contents, @contents(place)))
}

pub fn Party.pour(self, number: BottleNumber) {
  @host.send(Server.serving.pour(@id, @seen(number)))
}

pub fn Party.guess(self, number: BottleNumber, place: Str, remark: Remark = "") -> ExportCall<()> {
  Server.guessing.guess(@id, number, @place(place), remark)
}

pub fn Party.revealing(self, number: BottleNumber) -> ExportCall<()> {
  Server.serving.reveal_bottle(@id, @seen(number))
}

pub fn Party.unveil(self, number: BottleNumber) { @host.send(@revealing(number)) }

pub fn Party.set_aside(self, number: BottleNumber) {
  @host.send(Server.serving.set_aside(@id, @seen(number)))
}

pub fn Party.totals(self) -> List<(Text, Int)> {
  @host.send(Server.standings.table_for(@id)).rows.map(row => (row.taster.name, row.total))
}

// ## For the two-worlds tests

// Their outsiders only try a mutation that they've seen succeed, or could make up. So this plays a
// short evening of the same host's that uses the others.
pub fn Party.show_every_mutation(self, taster: TestClient) {
  host = @host
  trial = planned_by(host, details("Trial"))
  host.send(Server.planting.copy_tree(trial.id, @id))
  _ = taster.send(Server.seats.join(trial.code()))
  _ = taster.send(trial.renaming(taster, "Tryer"))
  walker = trial.walk_in("Walker")
  key = walker.send(Server.seat_keys.renew())
  _ = walker.send(Server.seat_keys.note_written(key))
  _ = anonymous().send(Server.seat_keys.use_key(key))
  host.send(Server.seats.set_accounts_only(trial.id, true))
  trial.close_door()
  host.send(trial.removal("Loire"))
  _ = host.send(Server.places.rename(trial.id, trial.place("Barolo"), Edit.of("Barolo", "Alba")))
  for number in 1..=3 { trial.add_bottle(number, "Italy") }
  _ = host.send(trial.correction(2, "France"))
  host.send(Server.cellar.remove(trial.id, trial.seen(3)))
  for number in 1..=2 { trial.pour(number) }
  taster.send(trial.guess(1, "Italy"))
  trial.unveil(1)
  trial.set_aside(2)
  trial.finish()

  admin = signed_in("admin")
  _ = admin.send(Server.account.rename(Edit.of("Admin", "Ada")))
  admin.send(Server.people.invite("Zed", "zed@example.com", :taster))
  zed = admin.send(Server.people.list()).first_where(it => it.is_invited) else panic("not invited")
  admin.send(Server.people.withdraw(zed.id))
}
