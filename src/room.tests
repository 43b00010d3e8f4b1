import random
import test_tabs { css }
import server/scenarios { TestClient, becomes_true, wait }
import ../share/scoring
import ../share/tree { Place }
import ./cellar { Contents }
import ./helpers/accounts { host_named, named }
import ./helpers/party { Party, details, on_classic_map, planned_by, stocked }
import ./helpers/screens { Display }
import ./helpers/screens { check_apart, check_inside }
import ./main { play }
import ./seats
import ./state { BottleNumber, Label, Title }

with scenarios

test "the big screen follows the evening, and shows nothing before its reveal" with test_tabs {
  play(() => {
    party = stocked()
    (ann, bo) = (party.seat("ann"), party.seat("bo"))
    tab = party.host.open_tab("/room/{party.id}")
    expect tab.texts(css(".door-code")) == [party.code()]
    expect tab.has_text(css(".welcome"), "Go to http")
    expect tab.texts(css(".taster")) == ["ann", "bo"]

    for number in 1..=2 { party.pour(number) }
    bo.send(party.guess(2, "Piedmont"))
    expect becomes_true(
      5s,
      () => tab.texts(css(".glass p")) == ["0 of 2 guessed", "1 of 2 guessed"],
    )
    expect not tab.screen().contains("Italy") and not tab.screen().contains("France")

    party.unveil(2)
    expect becomes_true(5s, () => tab.is_visible("Italy › Piedmont › Barolo"))
    expect tab.texts(css(".pin")) == ["bo 10"] and not tab.screen().contains("France")
    expect tab.texts(css(".taster")) == ["bo", "ann"] and tab.texts(css(".total")) == ["10", "0"]

    ann.send(party.guess(1, "Chablis"))
    party.unveil(1)
    expect becomes_true(5s, () => tab.texts(css(".pin")) == ["ann 20"])
    party.finish()
    expect becomes_true(5s, () => tab.is_visible("ann wins the evening"))
  })
}

test "the big screen says whether a newcomer needs an account" with test_tabs {
  play(() => {
    (party, is_on) = (stocked(), each(false, true))
    party.host.send(Server.seats.set_accounts_only(party.id, is_on))
    tab = party.host.open_tab("/room/{party.id}")
    expect tab.has_text(css(".welcome"), "Sign in at http") == is_on
    expect tab.has_text(css(".welcome"), "for accounts only") == is_on
    expect tab.has_text(css(".welcome"), "and enter your name") != is_on
    party.pour(1)
    tab.reload()
    need = if is_on { "Accounts only" } else { "No account needed" }
    expect tab.texts(css("header p")) == ["{need} · Door code {party.code()}"]
  })
}

test "in a crowd, the big screen lists the leaders and counts the rest" with test_tabs {
  play(() => {
    party = stocked()
    for i in 1..=13 { _ = party.seat("taster{i}") }
    party.pour(1)
    party.seat("zoe").send(party.guess(1, "France"))
    party.unveil(1)
    tab = party.host.open_tab("/room/{party.id}")
    names = tab.texts(css(".taster"))
    expect names.size == 12 and names[0] == "zoe" and tab.is_visible("and 2 more")
  })
}

test "twelve rows of standings are as large as their panel allows, and larger than the line below"
    with test_tabs {
  set_time_limit(3m)
  play(() => {
    party = stocked()
    for i in 10..30 { _ = party.seat("Ann{i}") }
    party.pour(1)
    party.unveil(1)
    if each(false, true) { party.pour(2) }
    tab = party.host.open_tab("/room/{party.id}")
    for display in Display.all {
      display.show(tab)
      wait(2s)
      (frame, more) = (tab.bounding_box(css("#ladder")), tab.bounding_box(css(".ladder p")))
      names = tab.bounding_boxes(css(".taster"))
      expect tab.is_visible("and 8 more") and names.size == 12

      // Each is larger, but still on one line.
      expect names.all(name => more.height < name.height < 1.5 * more.height)
      spare = frame.y + frame.height - (more.y + more.height)
      expect -0.5 <= spare < names[0].height and not tab.overflows_horizontally(css("#ladder"))
    }
  })
}

test "the standings stay on the big screen when a flight of six is out" with test_tabs {
  play(() => {
    party = stocked()
    tasters = ["ann", "bo", "cy", "di"].map(name => party.seat(name))
    for number in 4..=6 { party.add_bottle(number, "Italy") }
    for number in 1..=6 { party.pour(number) }
    tasters[0].send(party.guess(3, "France"))
    party.unveil(1)
    tab = party.host.open_tab("/room/{party.id}")
    Display.large.show(tab)
    ladder = tab.bounding_box(css(".ladder"))
    expect ladder.y + ladder.height <= F64(Display.large.height)
    expect tab.texts(css(".flight b")) == [2, 3, 4, 5, 6].map(number => "Bottle {number}")
    expect tab.texts(css(".flight span")) == ["0/4", "1/4", "0/4", "0/4", "0/4"]
  })
}

test "with eight bottles out, the big screen lists six and counts the rest" with test_tabs {
  play(() => {
    party = on_classic_map(["Chablis", "Spain"])
    ann = party.seat("Ann")
    for number in 3..=8 { party.add_bottle(number, "Barolo") }
    for number in 1..=8 { party.pour(number) }
    ann.send(party.guess(3, "Italy"))
    tab = party.host.open_tab("/room/{party.id}")
    expect tab.texts(css(".flight :is(h2, p)")) == ["Guesses so far", "and 2 more"]
    expect tab.texts(css(".flight b")) == [1, 2, 3, 4, 5, 6].map(number => "Bottle {number}")
    expect tab.texts(css(".flight span")) == ["0/1", "0/1", "1/1", "0/1", "0/1", "0/1"]
    expect tab.texts(css(".ladder :is(h2, .taster)")) == ["At the table", "Ann"]
  })
}

test "the bottles and the standings fit the big screen for two dozen tasters, however many are out"
    with test_tabs {
  set_time_limit(3m)
  play(() => {
    party = stocked()
    for i in 1..=24 { _ = party.seat("taster{i}") }
    for number in 4..=14 { party.add_bottle(number, "Italy") }
    party.pour(1)
    if each(false, true) { party.unveil(1) }
    tab = party.host.open_tab("/room/{party.id}")
    for number in 2..=14 {
      for display in Display.all {
        display.show(tab)

        // The margin below has to stay as deep as the one above, to the nearest pixel.
        bottom = F64(display.height) - tab.bounding_box(css("header")).y
        for box in tab.bounding_boxes(css("main > *, aside > *")) {
          expect box.y + box.height <= bottom + 0.5
        }

        // The standings' panel doesn't grow with what's in it.
        wait(1s)
        last_line = tab.bounding_box(css(".ladder p"))
        expect last_line.y + last_line.height <= bottom
      }

      party.pour(number)
      tab.reload()
    }
  })
}

test "the big screen says when it's waiting for a bottle, and when nobody has scored"
    with test_tabs {
  play(() => {
    party = stocked()
    ann = party.seat("ann")
    _ = party.host.send(party.correction(2, "Chablis"))
    party.pour(1)
    party.set_aside(1)
    tab = party.host.open_tab("/room/{party.id}")
    expect tab.texts(css("main")) == ["Waiting for the next bottle"]

    party.pour(2)
    ann.send(party.guess(2, "Italy"))
    party.unveil(2)
    party.finish()
    expect becomes_true(5s, () => tab.texts(css("main")) == ["Nobody scored this evening"])
  })
}

test "the big screen has something to say at every turn of an evening" with test_tabs {
  play(() => {
    party = stocked()
    (is_revealed, has_guess) = (each(false, true), each(false, true))
    tab = party.host.open_tab("/room/{party.id}")
    for step in 0..5 {
      match step {
        1 => party.pour(1)
        2 => if has_guess { party.seat("ann").send(party.guess(1, "France")) }
        3 => if is_revealed { party.unveil(1) } else { party.set_aside(1) }
        4 => party.finish()
        else => {}
      }

      tab.reload()
      expect not tab.texts(css("main"))[0].is_blank()
    }

    expect tab.is_visible("Nobody scored this evening") != (is_revealed and has_guess)
  })
}

// ## A crowded reveal

// The height of a pin that has the smallest text allowed there.
table least_height(display: Display) -> F64 {
  :large  => 20.6
  :small  => 13.7
  :narrow => 12.7
}

// Expects all of the reveal to be on each display, with just these pins and the way to the
// origin.
fn check_reveal(party: Party, way: [Text], pins: [Text]) {
  tab = party.host.open_tab("/room/{party.id}")
  for display in Display.all {
    display.show(tab)
    wait(2s)
    expect tab.texts(css(".right > .stop .name")) == way
    expect tab.texts(css(".pin")).sorted() == pins.sorted()
    check_inside(tab, "main :is(h2, p, .place, .pin)", display)
    check_apart(tab, ".place, .pin")
    expect tab.bounding_boxes(css(".place, .pin")).all(box => box.height >= least_height(display))
  }

  tab.close()
}

test "twenty tasters who went all over the map are all on the big screen" with test_tabs {
  set_time_limit(3m)
  play(() => {
    party = on_classic_map(["Meursault", "Meursault"])
    party.pour(1)
    guesses: List<(Text, Text, Int)> = [
      ("Ann", "Meursault", 20), ("Bo", "Chablis", 6), ("Cy", "France", 4), ("Di", "Sancerre", 0),
      ("Ed", "Italy", 0), ("Flo", "Burgundy", 10), ("Gus", "Sonoma", 0), ("Hal", "Volnay", 6),
      ("Ida", "Vouvray", 0), ("Jo", "Condrieu", 0), ("Kit", "Napa Valley", 0),
      ("Lou", "Marlborough", 0), ("Max", "Yarra Valley", 0), ("Ned", "Soave", 0),
      ("Oli", "Mosel", 0), ("Pam", "Rioja", 0), ("Quin", "Alsace", 2), ("Ros", "Chablis", 6),
      ("Sam", "Mendoza", 0), ("Tom", "Gavi", 0),
    ]

    for (name, place, _) in guesses { party.seat(name).send(party.guess(1, place)) }
    tab = party.host.open_tab("/room/{party.id}")
    party.unveil(1)
    party.pour(2)
    expect becomes_true(5s, () => tab.is_visible("Wrong country"))
    expect tab.texts(css(".stop[aria-label='Wrong village'] .pin")) == ["Bo 6", "Hal 6", "Ros 6"]
    expect tab.texts(css(".stop[aria-label='Wrong region'] .pin"))
      == ["Quin 2", "Di 0", "Ida 0", "Jo 0"]
    expect tab.count(css(".stop[aria-label='Wrong country'] .pin")) == 10

    pins = guesses.map(((name, _, points)) => "{name} {points}")
    check_reveal(party, ["France", "Burgundy", "Meursault"], pins)
  })
}

// Twelve of the widest letters, which differ for each number below 32.
fn wide_name(number: Int) -> Text {
  "W".repeat(7)
    + List.filled_by(5, bit => if (number >> bit) % 2 == 0 { "W" } else { "M" }).join("")
}

// Plays a bottle for which each taster guesses the place beside their name, and checks its reveal.
fn check_round(party: Party, number: BottleNumber, origin: Place, guesses: [(TestClient, Place)]) {
  label = Label.of("W".repeat(2 * origin.name.size)) else panic("it's short enough")
  party.host.send(Server.cellar.add(party.id, number, Contents { place_id: origin.id, label }))
  party.pour(number)
  for (taster, place) in guesses {
    taster.send(Server.guessing.guess(party.id, number, place.id, ""))
  }

  party.unveil(number)
  pins = List.filled_by(guesses.size, i => {
    "{wide_name(i)} {scoring.score(:classic, guesses[i].1.trail, origin.trail)}"
  })

  all = party.places()
  check_reveal(party, origin.trail.map(id => tree.describe(all, [id])), pins)
}

test "two dozen tasters are all on the big screen, whatever they guessed" with test_tabs {
  set_time_limit(5m)
  play(() => {
    party = on_classic_map(["Meursault", "Meursault"])
    party.pour(1)
    tasters = List.filled_by(24, i => party.seat(wide_name(i)))
    all = party.places()
    var rng = random.new(1)

    // They choose among this many places, from all agreeing to hardly any.
    for round, spread in [1, 2, 4, 6, 8, 10, 12, 16, 24, 101] {
      var choices = copy all
      rng.shuffle(edit choices)
      guesses = List.filled_by(24, i => (copy tasters[i], copy choices[i % spread]))
      check_round(party, BottleNumber.of(3 + round) else panic("it's small"), choices[0], guesses)
    }
  })
}

test "they are even with the longest title, label and places that there can be" with test_tabs {
  set_time_limit(5m)
  play(() => {
    title = Title.of("W".repeat(80)) else panic("it's short enough")
    party = planned_by(host_named("hana"), details(title))
    names = List.filled_by(6, i => "W".repeat(48) + wide_name(i))

    // The even ones are the way to the origin, and each odd one is a wrong turn.
    for i, name in names {
      party.add_place(if i < 2 { none } else { party.place(names[i / 2 * 2 - 2]) }, name)
    }

    all = party.places()
    places = names.filter_map(name => all.first_where(place => place.name == name))
    tasters = List.filled_by(24, i => party.seat(wide_name(i)))

    // One taster stops at each place, and the rest all go to the same one.
    for crowded in 0..6 {
      guesses =
        List.filled_by(24, i => (copy tasters[i], copy places[if i < 6 { i } else { crowded }]))
      check_round(party, BottleNumber.of(1 + crowded) else panic("it's small"), places[4], guesses)
    }
  })
}

test "in a larger crowd, the big screen keeps the best scores and counts the rest" with test_tabs {
  set_time_limit(3m)
  play(() => {
    party = on_classic_map(["Meursault", "Meursault"])
    party.pour(1)
    (right, wrong) = (party.guess(1, "France"), party.guess(1, "Italy"))
    for i in 10..40 {
      party.seat("taster{i}").send(if i < 16 { wrong } else { right })
    }

    party.unveil(1)
    check_reveal(
      party,
      ["France", "Burgundy", "Meursault"],
      List.filled_by(24, i => "taster{16 + i} 4"),
    )
    expect party.host.open_tab("/room/{party.id}").has_text(css("main"), "and 6 more guesses")
  })
}

test "names that are too long to fit cost the lowest scores their pins, and are counted"
    with test_tabs {
  set_time_limit(3m)
  play(() => {
    party = on_classic_map(["Meursault", "Meursault"])
    party.pour(1)
    for i in 0..23 {
      taster = named("taster{i}", "W".repeat(88) + wide_name(i))
      _ = taster.send(Server.seats.join(party.code()))
      taster.send(party.guess(1, "Italy"))
    }

    party.seat("Zoe").send(party.guess(1, "France"))
    party.unveil(1)
    tab = party.host.open_tab("/room/{party.id}")
    Display.small.show(tab)
    wait(2s)
    check_inside(tab, ".pin", :small)
    expect tab.is_visible("Zoe 4")
    expect tab.is_visible("and {24 - tab.count(css(".pin"))} more guesses")
  })
}
