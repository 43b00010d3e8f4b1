import test_tabs { BrowserTab, css }
import server/scenarios { TestClient, becomes_true }
import ./helpers/party { Party, on_classic_map, planned, stocked }
import ./main { play }
import ./state { BottleNumber, Seat }

with scenarios

test "each reveal updates the standings on a screen that's open" with test_tabs {
  play(() => {
    party = stocked()
    (ann, bo, cy, di) = (party.seat("ann"), party.seat("bo"), party.seat("cy"), party.seat("di"))
    for number in 1..=3 { party.pour(number) }

    // Bottle 1 is a Chablis, 2 is a Barolo, and 3 is from the Loire.
    ann.send(party.guess(1, "France"))
    ann.send(party.guess(2, "Piedmont"))
    bo.send(party.guess(1, "Chablis"))
    bo.send(party.guess(2, "France"))
    cy.send(party.guess(1, "Burgundy"))
    cy.send(party.guess(2, "Italy"))
    di.send(party.guess(3, "Loire"))
    tab = cy.open_tab("/evenings/{party.id}/standings")
    expect tab.is_visible("The standings will appear when the first bottle is revealed.")

    party.unveil(2)
    expect becomes_true(5s, () => tab.texts(css(".total")) == ["10", "4", "0", "0"])
    expect tab.texts(css(".taster")) == ["ann", "cy", "bo", "di"]
    expect tab.texts(css(".rank")) == ["1", "2", "3", "3"] and tab.count(css(".climb")) == 0

    party.unveil(1)
    expect becomes_true(5s, () => tab.texts(css(".total")) == ["20", "14", "14", "0"])
    expect tab.texts(css(".taster")) == ["bo", "ann", "cy", "di"]
    expect tab.texts(css(".rank")) == ["1", "2", "2", "4"]
    expect tab.texts(css(".climb")) == ["▲2", "▼1", "▼1"]
    expect tab.texts(css("th"))[3..] == ["Bottle 2", "Bottle 1"]
    expect tab.texts(css(".points")) == ["0", "20", "10", "4", "4", "10", "–", "–"]
    expect tab.texts(css(".taster:has(+ .badge)")) == ["cy"]
  })
}

test "a bottle that's set aside doesn't count, and nor does a taster while they're removed" {
  play(() => {
    party = stocked()
    (ann, bo) = (party.seat("ann"), party.seat("bo"))
    for number in 1..=2 { party.pour(number) }
    ann.send(party.guess(1, "France"))
    ann.send(party.guess(2, "Barolo"))
    bo.send(party.guess(1, "Chablis"))
    party.unveil(1)
    party.set_aside(2)

    for (seat, expected) in [(Seat.removed, "1 ann 4"), (Seat.seated, "1 bo 20, 2 ann 4")] {
      party.host.send(Server.seats.set_seat(party.id, party.taster_id("bo"), seat))
      rows = ann.send(Server.standings.table_for(party.id)).rows
      expect rows.map(row => "{row.rank} {row.taster.name} {row.total}").join(", ") == expected
    }
  })
}

test "the guide gives the evening's own stakes" with test_tabs {
  play(() => {
    party = planned(stakes: :ruthless)
    tab = party.host.open_tab("/evenings/{party.id}/standings")
    expect tab.texts(css(".guide dd"))
      == ["+4", "0 if wrong", "+6", "−3 if wrong", "+10", "−8 if wrong"]
  })
}

test "more points mean a better rank, and equal points the same one" (totals: List<u8>) {
  all = totals.map(total => Int(total))
  distinct_totals = Set.of(all)
  for a in distinct_totals {
    rank = rank_of(a, all)
    for b in distinct_totals { expect (rank < rank_of(b, all)) == (a > b) }
  }
}

// ## On a phone

// Reveals this many bottles of Chablis, which only that taster guesses.
fn play_alone(party: Party, taster: TestClient, bottles: Int) {
  for count in 1..=bottles {
    number = BottleNumber.of(count) else panic("too many bottles")
    if number > 1 { party.add_bottle(number, "Chablis") }
    party.pour(number)
    taster.send(party.guess(number, "Chablis"))
    party.unveil(number)
  }
}

// Whether each match can be seen whole without scrolling the page or the table sideways.
fn is_in_sight(tab: BrowserTab, selector: Str, width: Int) -> Bool {
  frame = tab.bounding_box(css(":has(> table)"))
  right = min(F64(width), frame.x + frame.width)
  tab.bounding_boxes(css(selector)).all(box => {
    box.width > 0.0 and box.x >= frame.x and box.x + box.width <= right
  })
}

test "a long name hides nobody's total on a phone, and each bottle's points can be reached"
    with test_tabs {
  set_time_limit(3m)
  play(() => {
    party = on_classic_map(["Chablis"])
    names = ["Christopher Montgomery", "A".repeat(100), "Bo"]
    tasters = names.map(name => party.walk_in(name))
    play_alone(party, tasters[0], 6)
    for taster in tasters {
      tab = taster.open_tab("/evenings/{party.id}/standings")
      for width in [360, 390] {
        tab.resize(width, 800)
        tab.reload()
        expect tab.texts(css(".taster")) == names and tab.texts(css(".total")) == ["120", "0", "0"]
        expect tab.texts(css(".rank")) == ["1", "2", "2"] and tab.texts(css("td .badge")) == ["You"]
        expect is_in_sight(tab, ".rank, .taster, td .badge, .total", width)
        tab.scroll_by(css(".first"), 5000.0, 0.0)
        expect is_in_sight(tab, "td:last-child .points", width)
      }

      tab.close()
    }
  })
}

test "from 360 pixels up, every rank, name and total is in sight, however wide they are"
    with test_tabs {
  set_time_limit(5m)
  play(() => {
    party = on_classic_map(["Chablis"])
    names = ["W", "Wm ", "酒", "ש", "🍷", "Montgomery-"].flat_map(
      part => [15, 100].map(size => Text(part.repeat(100).first_chars(size)))
    )
    tasters = names.map(name => party.walk_in(name))

    // The leader's total has four digits, and the viewer climbs at the last reveal.
    play_alone(party, tasters[0], 50)
    party.add_bottle(99, "Chablis")
    party.pour(99)
    tasters[1].send(party.guess(99, "Chablis"))
    tasters[2].send(party.guess(99, "France"))
    party.unveil(99)
    tab = tasters[1].open_tab("/evenings/{party.id}/standings")
    tab.click(each("Rank", "Total"))
    for width in [360, 375, 390, 480, 640, 768, 1024, 1920] {
      tab.resize(width, 800)
      expect tab.count(css(".total")) == names.size and tab.texts(css(".total")).has("1000")
      expect is_in_sight(tab, ".rank, .taster, td .badge, .climb, .total", width)
      expect tab.bounding_boxes(css(".taster")).all(box => box.width >= 30.0)
      expect not tab.overflows_horizontally(css("html, .taster"))
    }
  })
}
