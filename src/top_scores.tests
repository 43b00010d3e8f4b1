// What a score is out of, and what's still to play for.
import test_tabs
import server/scenarios { TestClient }
import ../share/scoring { Stakes }
import ./cellar
import ./evenings
import ./evenings { Details }
import ./main { play }
import ./party { Party, details, host_named }
import ./planting
import ./state { BottleNumber }

with scenarios

// Hana's evening on the classic map, where Ann has an account and Gil is a guest. Bottle 2 is a
// Barolo, and bottle 3 a Sancerre.
fn hanas_evening(
  first: Str = "Chablis",
  stakes: Stakes = :classic,
) -> (Party, TestClient, TestClient) {
  host = host_named("hana")
  party = Party {
    id: host.send(Server.evenings.plan(Details { ..details("Harvest"), stakes })),
    host,
  }

  party.host.send(Server.planting.use_classic_map(party.id))
  add_bottle(party, 1, first)
  add_bottle(party, 2, "Barolo")
  add_bottle(party, 3, "Sancerre")
  (ann, gil) = (party.seat("Ann"), party.walk_in("Gil"))
  (party, ann, gil)
}

fn add_bottle(party: Party, number: BottleNumber, place: Str) {
  party.host.send(Server.cellar.add(party.id, number, party.contents(place)))
}

test "a score is out of what the bottle's own origin earns" with test_tabs {
  play(() => {
    (origin, (anns_guess, anns_score), (gils_guess, gils_score)) = each(
      ("Chablis", ("Meursault", "6 out of 20"), ("Chablis", "20 out of 20")),
      ("Rioja", ("Rioja", "10 out of 10"), ("Haro", "6 out of 10")),
      ("Spain", ("Spain", "4 out of 4"), ("Rioja", "2 out of 4")),
    )
    (party, ann, gil) = hanas_evening(first: origin)
    party.pour(1)
    ann.send(party.guess(1, anns_guess))
    gil.send(party.guess(1, gils_guess))
    party.unveil(1)
    expect ann.open_tab("/evenings/{party.id}/bottles/1").is_visible("You scored {anns_score}")
    expect gil.open_tab("/evenings/{party.id}/bottles/1").is_visible("You scored {gils_score}")
  })
}
