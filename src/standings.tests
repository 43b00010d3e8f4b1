import test_tabs { css }
import server/scenarios { becomes_true }
import ./main { play }
import ./evenings { Details }
import ./party { details, host_named, stocked }
import ./serving
import ./state { Seat }

with scenarios

test "each reveal updates the standings on a screen that's open" with test_tabs {
  play(() => {
    party = stocked()
    (ann, bo, cy, di) = (party.seat("ann"), party.seat("bo"), party.seat("cy"), party.seat("di"))
    for number in 1..=3 { party.pour(number) }

    // Bottle 1 is a Chablis, 2 is a Barolo, and 3 is from the Loire.
    ann.send(party.guess(1, "France"))
    ann.send(party.guess(2, "Piedmont"))
    bo.send(party.guess(1, "Chablis"))
    bo.send(party.guess(2, "France"))
    cy.send(party.guess(1, "Burgundy"))
    cy.send(party.guess(2, "Italy"))
    di.send(party.guess(3, "Loire"))
    tab = cy.open_tab("/evenings/{party.id}/standings")
    expect tab.is_visible("The standings will appear when the first bottle is revealed.")

    party.unveil(2)
    expect becomes_true(5s, () => tab.texts(css(".total")) == ["10", "4", "0", "0"])
    expect tab.texts(css(".taster")) == ["ann", "cy", "bo", "di"]
    expect tab.texts(css(".rank")) == ["1", "2", "3", "3"] and tab.count(css(".climb")) == 0

    party.unveil(1)
    expect becomes_true(5s, () => tab.texts(css(".total")) == ["20", "14", "14", "0"])
    expect tab.texts(css(".taster")) == ["bo", "ann", "cy", "di"]
    expect tab.texts(css(".rank")) == ["1", "2", "2", "4"]
    expect tab.texts(css(".climb")) == ["▲2", "▼1", "▼1"]
    expect tab.texts(css("th"))[3..] == ["Bottle 2", "Bottle 1"]
    expect tab.texts(css(".points")) == ["0", "20", "10", "4", "4", "10", "–", "–"]
    expect tab.texts(css(".taster:has(+ .badge)")) == ["cy"]
  })
}

test "a bottle that's set aside doesn't count, and nor does a taster while they're removed" {
  play(() => {
    party = stocked()
    (ann, bo) = (party.seat("ann"), party.seat("bo"))
    for number in 1..=2 { party.pour(number) }
    ann.send(party.guess(1, "France"))
    ann.send(party.guess(2, "Barolo"))
    bo.send(party.guess(1, "Chablis"))
    party.unveil(1)
    party.host.send(Server.serving.set_aside(party.id, party.seen(2)))

    for (seat, expected) in [(Seat.removed, "1 ann 4"), (Seat.seated, "1 bo 20, 2 ann 4")] {
      party.host.send(Server.seats.set_seat(party.id, party.taster_id("bo"), seat))
      rows = ann.send(Server.standings.table_for(party.id)).rows
      expect rows.map(row => "{row.rank} {row.taster.name} {row.total}").join(", ") == expected
    }
  })
}

test "the guide gives the evening's own stakes" with test_tabs {
  play(() => {
    host = host_named("hana")
    id = host.send(Server.evenings.plan(Details { ..details("Harvest"), stakes: :ruthless }))
    tab = host.open_tab("/evenings/{id}/standings")
    expect tab.texts(css(".guide dd"))
      == ["+4", "0 if wrong", "+6", "−3 if wrong", "+10", "−8 if wrong"]
  })
}

test "more points mean a better rank, and equal points the same one" (totals: List<u8>) {
  all = totals.map(total => Int(total))
  distinct_totals = Set.of(all)
  for a in distinct_totals {
    rank = rank_of(a, all)
    for b in distinct_totals { expect (rank < rank_of(b, all)) == (a > b) }
  }
}
