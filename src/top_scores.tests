// What a score is out of, and what's still to play for.
import test_tabs { BrowserTab, css }
import server/scenarios { TestClient, becomes_true, kill, start, wait }
import ./cellar
import ./helpers/party { Party, hugos_evening, on_classic_map, planned }
import ./helpers/screens { Display }
import ./helpers/screens { check_apart, check_inside }
import ./main { play }
import ./standings

with scenarios

const villages: [Str] = ["Chablis", "Barolo", "Sancerre"]

// Ann has an account, and Gil is a guest.
fn seat_ann_and_gil(party: Party) -> (TestClient, TestClient) {
  (party.seat("Ann"), party.walk_in("Gil"))
}

// Each of these people's standings, and then the big screen.
fn open_standings(party: Party, people: [TestClient]) -> List<BrowserTab> {
  var tabs = people.map(person => person.open_tab("/evenings/{party.id}/standings"))
  tabs.push(party.host.open_tab("/room/{party.id}"))
  tabs
}

// Expects every tab to come to show just these lines, with no reload.
fn check_lines(tabs: [BrowserTab], lines: [Text]) {
  for tab in tabs {
    expect becomes_true(5s, () => tab.texts(css(".top-scores > *")) == lines)
  }
}

fn lines_for(best: Int, left: Int) -> List<Text> {
  ["Best possible so far: {best}", "Up to {left} points still to play for"]
}

test "a score is out of what the bottle's own origin earns" with test_tabs {
  set_time_limit(3m)
  play(() => {
    (origin, best, (anns_guess, anns_score), (gils_guess, gils_score)) = each(
      ("Chablis", 20, ("Meursault", "6 out of 20"), ("Chablis", "20 out of 20")),
      ("Rioja", 10, ("Rioja", "10 out of 10"), ("Haro", "6 out of 10")),
      ("Spain", 4, ("Spain", "4 out of 4"), ("Rioja", "2 out of 4")),
    )
    party = on_classic_map([origin, "Barolo", "Sancerre"])
    (ann, gil) = seat_ann_and_gil(party)
    party.pour(1)
    ann.send(party.guess(1, anns_guess))
    gil.send(party.guess(1, gils_guess))
    party.unveil(1)
    expect ann.open_tab("/evenings/{party.id}/bottles/1").is_visible("You scored {anns_score}")
    expect gil.open_tab("/evenings/{party.id}/bottles/1").is_visible("You scored {gils_score}")
    check_lines(open_standings(party, [ann]), lines_for(best, 40))
  })
}

test "everyone's standings and the big screen have the same lines, from the first reveal on"
    with test_tabs {
  set_time_limit(3m)
  play(() => {
    party = on_classic_map(villages)
    (ann, gil) = seat_ann_and_gil(party)
    party.pour(1)
    ann.send(party.guess(1, "Meursault"))
    gil.send(party.guess(1, "Chablis"))
    tabs = open_standings(party, [ann, gil, party.host])
    check_lines(tabs, [])

    party.unveil(1)
    check_lines(tabs, lines_for(20, 40))
    party.pour(2)
    expect becomes_true(5s, () => tabs[3].is_visible("Where is bottle 2 from?"))
    check_lines(tabs, lines_for(20, 40))
    party.unveil(2)
    check_lines(tabs, lines_for(40, 20))
  })
}

test "the winner's points are out of the revealed bottles', and a restart changes nothing"
    with test_tabs {
  set_time_limit(3m)
  play(() => {
    party = on_classic_map(villages)
    (ann, gil) = seat_ann_and_gil(party)
    for number in 1..=2 {
      party.pour(number)
      gil.send(party.guess(number, ["Chablis", "Piedmont"][number - 1]))
      ann.send(party.guess(number, "France"))
      party.unveil(number)
    }

    tabs = open_standings(party, [ann, gil])
    check_lines(tabs, lines_for(40, 20))
    party.finish()
    for is_restarted in [false, true] {
      if is_restarted {
        kill()
        start([])
        for tab in tabs { tab.reload() }
      }

      for tab in tabs {
        expect becomes_true(5s, () => tab.is_visible("Gil wins the evening"))
        expect tab.is_visible("with 30 points out of 40, from 2 bottles")
        expect tab.texts(css(".total")) == ["30", "4"]
      }

      check_lines(tabs, ["Best possible so far: 40"])
    }
  })
}

test "what's still to play for follows the host's changes to the bottles" with test_tabs {
  set_time_limit(3m)
  play(() => {
    party = on_classic_map(villages)
    (ann, _) = seat_ann_and_gil(party)
    party.pour(1)
    party.unveil(1)
    tabs = open_standings(party, [ann])
    check_lines(tabs, lines_for(20, 40))
    party.pour(2)
    party.set_aside(2)
    check_lines(tabs, lines_for(20, 20))
    party.add_bottle(4, "Gavi")
    check_lines(tabs, lines_for(20, 40))
    party.host.send(Server.cellar.remove(party.id, party.seen(3)))
    check_lines(tabs, lines_for(20, 20))
  })
}

test "when every bottle is revealed there are none left to play, for a latecomer too"
    with test_tabs {
  set_time_limit(3m)
  play(() => {
    party = on_classic_map(villages, stakes: :ruthless)
    (ann, _) = seat_ann_and_gil(party)
    for number in 1..=3 {
      party.pour(number)
      party.unveil(number)
    }

    tabs = open_standings(party, [ann, party.walk_in("Ivy")])
    check_lines(tabs, ["Best possible so far: 60", "No bottles left to play"])
    party.add_bottle(4, "Volnay")
    check_lines(tabs, lines_for(60, 20))
  })
}

test "an evening that ends with no reveal has neither line" with test_tabs {
  set_time_limit(3m)
  play(() => {
    party = on_classic_map(villages)
    (ann, _) = seat_ann_and_gil(party)
    party.pour(1)
    party.set_aside(1)
    check_lines(open_standings(party, [ann]), [])
    party.finish()
    check_lines(open_standings(party, [ann]), [])
  })
}

test "both lines fit a full big screen, and the guess form has its note" with test_tabs {
  set_time_limit(3m)
  play(() => {
    party = on_classic_map(villages)
    (ann, gil) = seat_ann_and_gil(party)
    last = each(3, 99)  // With every number in use, the second line is as long as it gets.
    for number in 4..=last { party.add_bottle(number, "Gavi") }
    party.pour(1)
    places = party.places()
    for i, taster in [copy ann, gil] + List.filled_by(22, i => party.seat("Taster{i}")) {
      taster.send(party.guess(1, if i % 3 == 0 { "Chablis" } else { places[4 * i].name }))
    }

    party.unveil(1)
    party.pour(2)
    tab = party.host.open_tab("/room/{party.id}")
    for display in Display.all {
      display.show(tab)
      wait(2s)
      check_lines([copy tab], lines_for(20, 20 * (last - 1)))
      expect tab.is_visible("France › Burgundy › Chablis") and tab.count(css(".pin")) == 24
      expect tab.is_visible("Where is bottle 2 from?")
      expect tab.count(css(".ladder li")) == 12 and tab.is_visible("and 12 more")

      (panel, more) = (tab.bounding_box(css(".ladder")), tab.bounding_box(css(".ladder p")))
      expect more.y + more.height <= panel.y + panel.height
      expect not tab.overflows_horizontally(css("#ladder"))
      parts =
        "header, div:is(.revealed, .glass), .place, .pin, .top-scores > *, .ladder :is(h2, li, p)"
      check_inside(tab, parts, display)
      check_apart(tab, parts)
    }

    expect ann.open_tab("/evenings/{party.id}/bottles/2").is_visible(
      "Some bottles go only as far as a country or a region. For those, any further step is wrong."
    )
  })
}

// ## The remaining bottles keep their secrets

test "the lines don't tell how far down the tree a bottle is recorded, until its reveal"
    with test_tabs {
  set_time_limit(3m)
  play(() => {
    (origin, top_score) = each(("France", 4), ("Loire", 10), ("Sancerre", 20))
    party = on_classic_map(villages)
    (ann, _) = seat_ann_and_gil(party)
    for number in 2..=3 { _ = party.host.send(party.correction(number, origin)) }
    for number in 1..=2 { party.pour(number) }
    party.unveil(1)
    tabs = open_standings(party, [ann, party.host])
    check_lines(tabs, lines_for(20, 40))
    party.set_aside(2)
    check_lines(tabs, lines_for(20, 20))
    party.pour(3)
    party.unveil(3)
    check_lines(tabs, ["Best possible so far: {20 + top_score}", "No bottles left to play"])
  })
}

test "a remaining bottle counts as the deepest place on its own evening's tree" with test_tabs {
  set_time_limit(3m)
  play(() => {
    party = planned()
    hugos_evening().plant()
    party.add_place(none, "France")
    for number in 1..=3 { party.add_bottle(number, "France") }
    ann = party.seat("Ann")

    // She can't see the tree yet, so she's told nothing of how deep it goes.
    expect ann.send(Server.standings.table_for(party.id)).to_play_for is none

    party.pour(1)
    party.unveil(1)
    tabs = open_standings(party, [ann])
    check_lines(tabs, lines_for(4, 8))
    party.add_place(party.place("France"), "Loire")
    check_lines(tabs, lines_for(4, 20))
    party.add_place(party.place("Loire"), "Sancerre")
    check_lines(tabs, lines_for(4, 40))
  })
}
