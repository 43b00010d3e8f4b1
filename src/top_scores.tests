// What a score is out of, and what's still to play for.
import test_tabs { BrowserTab, css }
import server/scenarios { TestClient, becomes_true, kill, start }
import ../share/scoring { Stakes }
import ./cellar
import ./evenings
import ./evenings { Details }
import ./main { play }
import ./party { Party, details, host_named }
import ./planting
import ./state { BottleNumber }

with scenarios

// Hana's evening on the classic map, where Ann has an account and Gil is a guest. Bottle 2 is a
// Barolo, and bottle 3 a Sancerre.
fn hanas_evening(
  first: Str = "Chablis",
  stakes: Stakes = :classic,
) -> (Party, TestClient, TestClient) {
  host = host_named("hana")
  party = Party {
    id: host.send(Server.evenings.plan(Details { ..details("Harvest"), stakes })),
    host,
  }

  party.host.send(Server.planting.use_classic_map(party.id))
  add_bottle(party, 1, first)
  add_bottle(party, 2, "Barolo")
  add_bottle(party, 3, "Sancerre")
  (ann, gil) = (party.seat("Ann"), party.walk_in("Gil"))
  (party, ann, gil)
}

fn add_bottle(party: Party, number: BottleNumber, place: Str) {
  party.host.send(Server.cellar.add(party.id, number, party.contents(place)))
}

// Each of these people's standings, and then the big screen.
fn open_standings(party: Party, people: [TestClient]) -> List<BrowserTab> {
  var tabs = people.map(person => person.open_tab("/evenings/{party.id}/standings"))
  tabs.push(party.host.open_tab("/room/{party.id}"))
  tabs
}

// Expects every tab to come to show just these lines, with no reload.
fn check_lines(tabs: [BrowserTab], lines: [Text]) {
  for tab in tabs {
    expect becomes_true(5s, () => tab.texts(css(".top-scores > *")) == lines)
  }
}

test "a score is out of what the bottle's own origin earns" with test_tabs {
  play(() => {
    (origin, best, (anns_guess, anns_score), (gils_guess, gils_score)) = each(
      ("Chablis", 20, ("Meursault", "6 out of 20"), ("Chablis", "20 out of 20")),
      ("Rioja", 10, ("Rioja", "10 out of 10"), ("Haro", "6 out of 10")),
      ("Spain", 4, ("Spain", "4 out of 4"), ("Rioja", "2 out of 4")),
    )
    (party, ann, gil) = hanas_evening(first: origin)
    party.pour(1)
    ann.send(party.guess(1, anns_guess))
    gil.send(party.guess(1, gils_guess))
    party.unveil(1)
    expect ann.open_tab("/evenings/{party.id}/bottles/1").is_visible("You scored {anns_score}")
    expect gil.open_tab("/evenings/{party.id}/bottles/1").is_visible("You scored {gils_score}")
    check_lines(open_standings(party, [ann]), ["Best possible so far: {best}"])
  })
}

test "everyone's standings and the big screen have the same lines, from the first reveal on"
    with test_tabs {
  play(() => {
    (party, ann, gil) = hanas_evening()
    party.pour(1)
    ann.send(party.guess(1, "Meursault"))
    gil.send(party.guess(1, "Chablis"))
    tabs = open_standings(party, [ann, gil, party.host])
    check_lines(tabs, [])

    party.unveil(1)
    check_lines(tabs, ["Best possible so far: 20"])
    party.pour(2)
    expect becomes_true(5s, () => tabs[3].is_visible("Where is bottle 2 from?"))
    check_lines(tabs, ["Best possible so far: 20"])
    party.unveil(2)
    check_lines(tabs, ["Best possible so far: 40"])
  })
}

test "the winner's points are out of the revealed bottles', and a restart changes nothing"
    with test_tabs {
  play(() => {
    (party, ann, gil) = hanas_evening()
    for number in 1..=2 {
      party.pour(number)
      gil.send(party.guess(number, ["Chablis", "Piedmont"][number - 1]))
      ann.send(party.guess(number, "France"))
      party.unveil(number)
    }

    tabs = open_standings(party, [ann, gil])
    party.host.send(Server.evenings.finish(party.id))
    for is_restarted in [false, true] {
      if is_restarted {
        kill()
        start([])
        for tab in tabs { tab.reload() }
      }

      for tab in tabs {
        expect becomes_true(5s, () => tab.is_visible("Gil wins the evening"))
        expect tab.is_visible("with 30 points out of 40, from 2 bottles")
        expect tab.texts(css(".total")) == ["30", "4"]
      }

      check_lines(tabs, ["Best possible so far: 40"])
    }
  })
}
