import calls { Edit }
import random
import tasks
import test_tabs { css }
import server/scenarios { anonymous, becomes_true, kill, start }
import ../share/names { UserName }
import ./account
import ./evenings
import ./guests
import ./helpers/accounts { named, rename_account }
import ./helpers/party { Party, on_classic_map, planned, stocked }
import ./helpers/phones { at_the_door }
import ./helpers/spellings { Reading, any_reading }
import ./main { play }
import ./room
import ./seats
import ./state { Seat }

with scenarios

test "a newcomer whose name reads like a seat's is asked for another" with test_tabs {
  play(() => {
    party = planned()
    _ = named("first", "René").send(Server.seats.join(party.code()))
    second = named("second", "rene")
    tab = second.open_tab("/?code={party.code()}")
    tab.click("Take a seat")
    expect second.send(Server.evenings.mine()).is_empty()
    expect tab.is_visible("Someone at this evening already has that name. Choose another.")
    tab.type("Your name for this evening", "Rene B.")
    tab.click("Take a seat")
    expect tab.address() == "/evenings/{party.id}" and tab.is_visible("You're seated as Rene B.")
    expect party.seated_names() == ["René", "Rene B."]
    expect second.send(Server.account.my_name()) == "rene"

    party.remove_taster("René")
    third = named("third", "RENÉ").open_tab("/?code={party.code()}")
    third.click("Take a seat")
    third.type("Your name for this evening", "RENÉ")
    third.click("Take a seat")
    expect third.is_visible("Someone at this evening already has that name. Choose another.")
    expect party.seated_names() == ["Rene B."]
  })
}

test "a taster changes their seat's name until the first pour" with test_tabs {
  play(() => {
    party = stocked()
    (_, bo) = (party.seat("Ann"), party.seat("Bo"))
    tab = bo.open_tab("/evenings/{party.id}")
    tab.type("Your name for this evening", "ann")
    tab.click("Save name")
    expect tab.is_visible("Someone at this evening already has that name. Choose another.")
    for name in ["bob", "Bob"] {
      tab.type("Your name for this evening", name)
      tab.click("Save name")
      expect party.seated_names() == ["Ann", name]
    }

    expect bo.send(Server.account.my_name()) == "Bo"
    expect party.host.send(party.renaming(bo, "Robert")) fails e and e.kind is :forbidden

    party.pour(1)
    expect bo.send(party.renaming(bo, "Robert")) fails e
      and e.message == "The tasting has begun, so names can't be changed."
    expect becomes_true(5s, () => not tab.is_visible("Save name"))
    expect party.seated_names() == ["Ann", "Bob"]
  })
}

test "renaming an account changes no seat, during the tasting or after it" with test_tabs {
  play(() => {
    party = stocked()
    (ann, bob) = (party.seat("Ann"), party.seat("Bob"))
    party.pour(1)
    rename_account(bob, "Ann")
    expect party.seated_names() == ["Ann", "Bob"]

    ann.send(party.guess(1, "Chablis"))
    bob.send(party.guess(1, "France"))
    party.unveil(1)
    party.finish()
    rename_account(ann, "Bob")
    if each(false, true) {
      kill()
      start([])
    }

    tab = bob.open_tab("/evenings/{party.id}/bottles/1")
    expect tab.texts(css(".pin")) == ["Bob 4", "Ann 20"]
    tab.click("Standings")
    expect tab.texts(css(".taster")) == ["Ann", "Bob"] and tab.texts(css(".total")) == ["20", "4"]
    expect party.host.open_tab("/room/{party.id}").is_visible("Ann wins the evening")
  })
}

test "an apostrophe, a blank or a hyphen doesn't make another name, at the door or in a rename"
    with test_tabs {
  play(() => {
    party = on_classic_map(["Chablis"])
    for name in ["Ann", "O'Brien", "Anne-Marie"] { _ = party.walk_in(name) }
    visitor = at_the_door(party, "Cy")
    bo = party.walk_in("Bo").open_tab("/evenings/{party.id}")
    taken = "Someone at this evening already has that name. Choose another."
    for (name, refusal) in [
      ("Ann\u{2800}", taken),
      ("\u{2800}", "Enter a name of up to 100 characters."),
      ("O’Brien", taken),
      (" ", "Enter a name of up to 100 characters."),
      ("Anne Marie", taken),
    ] {
      visitor.type("Your name", name)
      visitor.click("Walk in")
      bo.type("Your name for this evening", name)
      bo.click("Save name")
      expect visitor.is_visible(refusal) and bo.is_visible(refusal)
    }

    expect party.seated_names() == ["Ann", "Anne-Marie", "Bo", "O'Brien"]
  })
}

// ## Any order of events

// The names in a row read the same as each other, and not as any in another row.
const same_names: List<List<Text>> = [
  ["René", "rene", "RENE\u{301}", " Re\u{200b}né"],
  ["Rene B.", "René\u{a0} b."],
  ["Søren", "soren"],
]

fn row_of(name: Str) -> Int {
  same_names.find_where(row => row.has(name)) else panic("{name} isn't one of them")
}

fn any_name(edit rng: random.Rng) -> Text {
  row = same_names[rng.below(same_names.size)]
  row[rng.below(row.size)]
}

// Each seat's name by its taster's id, as the host's list has them.
fn names_at(party: Party) -> Map<Text, Text> {
  listed = party.host.send(Server.seats.guest_list(party.id))
  Map.of(listed.seated + listed.removed, taster => (copy taster.id, copy taster.name))
}

test "no two seats read the same, and none is renamed from the first pour on" (seed: u64) {
  set_time_limit(3m)
  play(() => {
    var rng = random.new(seed), fixed = Map<Text, Text>()
    party = stocked()
    people = List.filled_by(4, i => named("taster{i}", any_name(edit rng)))
    for step in 0..45 {
      if step == 15 { party.pour(1) }
      if step == 25 { party.unveil(1) }
      if step == 35 { party.finish() }
      if step >= 15 { fixed = names_at(party) }

      (person, name) = (people[rng.below(people.size)], any_name(edit rng))
      reply = match rng.below(4) {
        0 => person.post_call(
          Server.seats.join(party.code(), if rng.below(2) == 0 { UserName.of(name) } else { none })
        )
        1 => person.post_call(
          Server.account.rename(Edit.of(person.send(Server.account.my_name()), name))
        )
        2 => {
          if person.send(Server.evenings.mine()).is_empty() { continue }
          person.post_call(party.renaming(person, name))
        }
        else => {
          ids = names_at(party).keys()
          id = ids.get(rng.below(people.size)) else continue
          party.host.post_call(Server.seats.set_seat(party.id, id, Seat.all[rng.below(2)]))
        }
      }

      expect reply.status() is 200 | 400 | 403 | 404
      names = names_at(party)
      expect Set.of(names.values().map(it => row_of(it))).size == names.size
      for id, was in fixed { expect names.get(id) == was }
      for row in party.host.send(Server.room.now(party.id)).standings.rows {
        expect names.get(row.taster.id) == row.taster.name
      }
    }
  })
}

test "just the names that read the same as a seat's are refused, however they're typed" {
  play(() => {
    var rng = random.new(1), seated = Set<Reading>()
    party = planned()
    (ann, bo) = (party.seat("Ann"), named("bo", "Bo"))
    readings = List.filled_by(25, _ => any_reading(edit rng))
    for reading in readings + readings + readings {
      name = UserName.of(reading.spell(edit rng)) else panic("it's short")
      if not seated.has(reading) {
        _ = party.walk_in(name)
        seated.add(reading)
        continue
      }

      for reply in [
        anonymous().post_call(Server.guests.walk_in(party.code(), name)),
        bo.post_call(Server.seats.join(party.code(), name)),
        ann.post_call(party.renaming(ann, name)),
      ] {
        expect reply.contains("already has that name")
      }
    }
  })
}

test "when people of one name race for a seat, just one gets it" {
  set_time_limit(3m)
  play(() => {
    party = planned()
    people = List.filled_by(3, i => named("taster{i}", same_names[0][i]))
    joining = Server.seats.join(party.code())
    replies = simulate(only: [], () => tasks.map_index(3, i => people[i].post_call(joining)))
    expect replies.map(reply => reply.status()).sorted() == [200, 400, 400]
    expect party.seated_names().size == 1
  })
}
