// Each of these plays an evening twice, changing only a secret. The outsiders then call every query
// and mutation, and the test fails if any reply to them differs between the two.
import calls { Edit, Seen }
import codec
import sha256
import server/scenarios { TestClient, anonymous }
import server/two_worlds
import ./account
import ./cellar { Contents, Record }
import ./evenings
import ./helpers/accounts { host_named, signed_in }
import ./helpers/party { Party, stocked }
import ./main { play }
import ./places
import ./room
import ./seats
import ./serving

with scenarios

// ## Origins

test "nobody but the host can tell what's in a bottle before its reveal" {
  set_time_limit(10m)
  is_poured = each(false, true)
  hide_an_origin(party => if is_poured { party.pour(4) })
}

test "a bottle that's set aside keeps its origin secret, even once the evening has ended" {
  set_time_limit(10m)
  has_ended = each(false, true)
  hide_an_origin(party => {
    party.pour(4)
    party.set_aside(4)
    if has_ended { party.finish() }
  })
}

test "a bottle that was never poured keeps its origin secret when the evening ends" {
  set_time_limit(10m)
  hide_an_origin(party => party.finish())
}

// Bottle 4 is a Sancerre in one world and from Italy in the other. `go_on` plays what becomes of
// it. Ann has a seat, as does Hugo, who is a host too. Gil is a guest, Cy has been removed, and the
// admin has no seat.
fn hide_an_origin(go_on: fn(Party)) {
  two_worlds.run(play, worlds => {
    party = stocked()
    (ann, hugo, admin) = (party.seat("ann"), host_named("hugo"), signed_in("admin"))
    _ = hugo.send(Server.seats.join(party.code()))
    (cy, gil) = (party.seat("cy"), party.walk_in("gil"))
    party.show_every_mutation(ann)
    party.pour(1)
    party.unveil(1)
    party.remove_taster("cy")

    sancerre = Contents { ..party.contents("Sancerre"), label: "Vacheron" }
    (first, second) = (
      Server.cellar.add(party.id, 4, sancerre),
      Server.cellar.add(party.id, 4, party.contents("Italy")),
    )
    _ = worlds.secretly_either(
      owner: party.host,
      outsiders: [ann, hugo, gil, cy, admin, anonymous()],
      () => party.host.post_call(first),
      () => party.host.post_call(second),
    )

    go_on(party)
    _ = ann.post_call(party.guess(4, "Sancerre"))
    watch_big_screen(ann, party)
    for outsider in [ann, hugo, gil, cy, admin] {
      try_as_host(outsider, party, Record { number: 4, contents: sancerre })
    }
  })
}

// The big screen's replies go to the host, so they aren't compared if the secret is the host's own.
// A taster who is watching it therefore takes a hash of them as their name, which is.
fn watch_big_screen(taster: TestClient, party: Party) {
  sent = [
    party.host.post_call(Server.evenings.as_host(party.id)),
    party.host.post_call(Server.room.now(party.id)),
    party.host.post_call(Server.places.list(party.id)),
  ]

  expect sent.all(reply => reply.status() == 200)
  hash = codec.hex(sha256.sha256(sent.map(reply => reply.body).join("\n")))
  _ = taster.send(Server.account.rename(Edit.of(taster.send(Server.account.my_name()), hash)))
}

// These calls compare what they're sent with the saved bottle, so they could confirm a hunch.
fn try_as_host(outsider: TestClient, party: Party, hunch: Record) {
  _ = outsider.post_call(
    Server.cellar.correct(party.id, hunch.number, Edit.of(hunch.contents, hunch.contents))
  )
  for call in [
    Server.cellar.remove(party.id, Seen.of(hunch)),
    Server.serving.pour(party.id, Seen.of(hunch)),
    Server.serving.set_aside(party.id, Seen.of(hunch)),
    Server.serving.reveal_bottle(party.id, Seen.of(hunch)),
    party.removal("Sancerre"),
    Server.evenings.finish(party.id),
  ] {
    expect outsider.send(call) fails e and e.kind is :forbidden | :not_found
  }
}

// ## Guesses

test "nobody else can tell what a taster has guessed before the reveal, not even the host" {
  set_time_limit(10m)
  hide_a_guess(except: ["POST /_calls/serving/reveal_bottle"], party => {
    for call in [party.removal("Meursault"), Server.evenings.finish(party.id)] {
      expect party.host.send(call) fails e and e.kind is :invalid
    }
  })
}

test "the guesses for a bottle that's set aside stay secret, even once the evening has ended" {
  set_time_limit(10m)
  has_ended = each(false, true)
  hide_a_guess(party => {
    party.set_aside(1)
    expect party.unveil(1) fails e and e.kind is :invalid
    if has_ended { party.finish() }
  })
}

test "a removed taster's guess isn't shown at the reveal, unless the host lets them back" {
  set_time_limit(10m)
  hide_a_guess(except: ["POST /_calls/seats/set_seat"], party => {
    party.remove_taster("ann")
    party.unveil(1)
  })
}

test "a guest's guess is as secret as anyone's" {
  set_time_limit(10m)
  hide_a_guess(except: ["POST /_calls/serving/reveal_bottle"], is_guest: true, _ => {})
}

// Ann guesses Chablis for bottle 1 in one world, and Italy in the other. `go_on` plays what happens
// next. Bo has a seat, Cy has been removed, and the admin has no seat.
fn hide_a_guess(go_on: fn(Party), except: [Str] = [], is_guest: Bool = false) {
  two_worlds.run(play, worlds => {
    party = stocked()
    ann = if is_guest { party.walk_in("ann") } else { party.seat("ann") }
    (bo, cy) = (party.seat("bo"), party.seat("cy"))
    party.show_every_mutation(bo)
    party.remove_taster("cy")
    party.pour(1)
    (first, second) = (party.guess(1, "Chablis", remark: "Flint"), party.guess(1, "Italy"))
    _ = worlds.secretly_either(
      owner: ann,
      outsiders: [party.host, bo, cy, signed_in("admin")],
      () => ann.post_call(first),
      () => ann.post_call(second),
    )

    expect party.bottle(ann, 1).my_guess is not none
    bo.send(party.guess(1, "Chablis"))
    go_on(party)
  }, except: except)
}
