// Each of these plays an evening twice, changing only a secret. The outsiders then call every query
// and mutation, and the test fails if any reply to them differs between the two.
import calls { Edit, Seen }
import server/scenarios { TestClient, anonymous }
import server/two_worlds
import ./account { signed_in }
import ./cellar { Contents, Record }
import ./evenings
import ./main { play }
import ./party { Party, host_named, stocked }
import ./seats
import ./serving

with scenarios

test "nobody but the host can tell what's in a bottle before its reveal" {
  set_time_limit(10m)
  is_poured = each(false, true)
  two_worlds.run(play, worlds => {
    party = stocked()
    (ann, hugo, admin) = (party.seat("ann"), host_named("hugo"), signed_in("admin"))
    _ = hugo.send(Server.seats.join(party.code()))
    party.pour(1)
    party.unveil(1)

    sancerre = Contents { ..party.contents("Sancerre"), label: "Vacheron" }
    (first, second) = (
      Server.cellar.add(party.id, 4, sancerre),
      Server.cellar.add(party.id, 4, party.contents("Italy")),
    )
    _ = worlds.secretly_either(
      owner: party.host,
      outsiders: [ann, hugo, admin, anonymous()],
      () => party.host.post_call(first),
      () => party.host.post_call(second),
    )

    if is_poured { party.pour(4) }
    _ = ann.post_call(party.guess(4, "Sancerre"))
    for outsider in [ann, hugo, admin] {
      try_as_host(outsider, party, Record { number: 4, contents: sancerre })
    }
  })
}

// These calls compare what they're sent with the saved bottle, so they could confirm a hunch.
fn try_as_host(outsider: TestClient, party: Party, hunch: Record) {
  _ = outsider.post_call(
    Server.cellar.correct(party.id, hunch.number, Edit.of(hunch.contents, hunch.contents))
  )
  for call in [
    Server.cellar.remove(party.id, Seen.of(hunch)),
    Server.serving.pour(party.id, Seen.of(hunch)),
    Server.serving.set_aside(party.id, Seen.of(hunch)),
    Server.serving.reveal_bottle(party.id, Seen.of(hunch)),
    party.removal("Sancerre"),
    Server.evenings.finish(party.id),
  ] {
    expect outsider.send(call) fails e and e.kind is :forbidden | :not_found
  }
}

test "nobody else can tell what a taster has guessed before the reveal, not even the host" {
  set_time_limit(10m)
  two_worlds.run(
    play,
    worlds => {
      party = stocked()
      (ann, bo) = (party.seat("ann"), party.seat("bo"))
      party.pour(1)
      (first, second) = (party.guess(1, "Chablis", remark: "Flint"), party.guess(1, "Italy"))
      _ = worlds.secretly_either(
        owner: ann,
        outsiders: [party.host, bo, signed_in("admin")],
        () => ann.post_call(first),
        () => ann.post_call(second),
      )

      bo.send(party.guess(1, "Chablis"))
      for call in [party.removal("Meursault"), Server.evenings.finish(party.id)] {
        expect party.host.send(call) fails e and e.kind is :invalid
      }
    },
    except: ["POST /_calls/serving/reveal_bottle"],
  )
}
