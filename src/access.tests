import calls { Edit }
import server/access_test { Customer }
import server/scenarios { TestClient, anonymous }
import server/two_worlds
import ./cellar
import ./guests
import ./helpers/accounts { invited, joined, signed_in }
import ./helpers/party { Party, details, planned_by, stocked }
import ./helpers/phones { by_key, creating_account }
import ./main { play }
import ./people
import ./places
import ./planting
import ./seat_keys
import ./seats
import ./state { Title }

// This fails if a user can see or change what's another's, or use what's only for staff. It finds
// each export by itself.
test "each route keeps users apart" with scenarios {
  set_time_limit(5m)
  access_test.run(play, set_up_users, [
    :shared("/_calls/account/join"),
    :shared("/_calls/reset/*"),
    // A door code works for whoever has it, and so does a seat key.
    :shared_input("/_calls/seats/join /_calls/guests/walk_in /_calls/guests/take_seat", "code"),
    :shared_input("/_calls/seat_keys/use_key", "key"),
    // A name is any text, even one that happens to be someone else's id.
    :shared_input("/_calls/account/rename /_calls/places/rename /_calls/seat_names/rename", "now"),
  ])
}

// The test above lets a `:shared` route send anything. This one plays a scene twice, changing only
// a secret, and fails if any route then sends an outsider something different. secrets.tests
// does the same for origins and guesses.
test "only hosts can tell what a taster's email address is" with scenarios {
  set_time_limit(5m)
  two_worlds.run(play, worlds => {
    (admin, (bo, _)) = (signed_in("admin"), invited("bo"))
    stocked().show_every_mutation(bo)
    _ = worlds.secretly_either(
      owner: admin,
      outsiders: [bo, anonymous()],
      () => admin.post_call(Server.people.invite("Ann", "ann@example.com", :taster)),
      () => admin.post_call(Server.people.invite("Ann", "amy@example.com", :taster)),
    )
  })
}

// List what a lower role may use after `except`, so that a route that's added later is refused too.
const only_for_admins =
  "/_calls/people/* except /_calls/people/list /_calls/people/invite /_calls/people/withdraw"

// This is called for each of two circles of friends, on one server. Each has an evening, with its
// host, a taster and a guest.
fn set_up_users(name: Str) -> Customer {
  (signed_out, admin) = (joined("old-{name}"), signed_in("admin"))
  expect signed_out.post("/_calls/sign_out", "").status() == 204
  ((clerk, _), (leaver, leaver_id)) =
    (invited("clerk-{name}", :host), invited("left-{name}", :host))

  (host, host_id) = invited("host-{name}", :host)
  party = planned_by(host, details(title_of(name)))
  spares = List.filled_by(3, _ => planned_by(host, details(title_of(name))))

  // Hosts may see every account, which would count as a leak here. This one gives up the role, and
  // keeps the evening.
  admin.send(Server.people.set_role(host_id, :taster))
  party.stock()
  taster = party.seat(name)
  _ = leaver.send(Server.seats.join(party.code()))
  _ = taster.send(party.renaming(taster, "{name} at table"))
  guest = party.walk_in("{name} walking in")
  _ = guest.send(Server.guests.own_seat())
  use_guests_routes(party, name)
  use_every_route(party, taster, spares[0])
  rename_a_place(spares[1])

  Customer {
    people: [host, taster, guest],
    staff: [copy admin, copy clerk],
    staff_only: ["/_calls/people/*", "/_calls/evenings/plan"],
    refused: [(signed_out, "/_calls/account/my_name"), (clerk, only_for_admins)],
    leavers: [(leaver, admin.new_call(Server.people.set_disabled(leaver_id, true)))],
  }
}

// The test can't make up these requests, so it's shown one of each. The spare evening is left ready
// to be ended.
fn use_every_route(party: Party, taster: TestClient, spare: Party) {
  host = party.host
  host.send(party.removal("Sancerre"))
  host.send(Server.planting.copy_tree(spare.id, party.id))
  _ = host.send(party.correction(1, "Meursault"))
  host.send(Server.cellar.remove(party.id, party.seen(3)))
  party.pour(1)
  taster.send(party.guess(1, "Burgundy"))
  party.unveil(1)
  party.pour(2)
  party.set_aside(2)
  party.add_bottle(4, "Italy")
  party.pour(4)
  spare.add_bottle(1, "Italy")
  spare.pour(1)
  spare.unveil(1)
}

// A guest moves to another phone, and then creates an account.
fn use_guests_routes(party: Party, name: Str) {
  first = party.walk_in("{name} staying on")
  second = by_key("second-{name}", first.send(Server.seat_keys.renew()))
  second.send(creating_account(second, "stayed-{name}"))
}

// This takes an evening that hasn't begun.
fn rename_a_place(party: Party) {
  id = party.host.send(Server.places.add(party.id, none, "Spian"))
  _ = party.host.send(Server.places.rename(party.id, id, Edit.of("Spian", "Spain")))
}

fn title_of(name: Str) -> Title { Title.of(Text(name)) else panic("the name is short") }
