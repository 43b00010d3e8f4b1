import calls { Seen }
import tasks
import test_tabs { css, open_tab }
import server/scenarios {
  anonymous, becomes_true, checkpoint, count_writes_containing, kill, start, wait,
}
import ./evenings
import ./guests
import ./helpers/accounts { signed_in }
import ./helpers/party { details, hugos_evening, on_classic_map, stocked }
import ./helpers/phones { by_key, enter_key, key_refusal, seal, walked_in, write_down_key }
import ./main { play }
import ./seats

with scenarios

test "a key moves a seat from phone to phone, whatever the door says, and signs the last one out" {
  play(() => {
    party = stocked()
    var phone = party.walk_in("Gil")
    key = phone.send(Server.seat_keys.renew())
    expect key.size == 12 and key.bytes.all(c => "ACDEFHJKMNPQRTUVWXY34679".has(c))
    party.pour(1)
    phone.send(party.guess(1, "Chablis"))
    for step in 0..4 {
      match step {
        1 => party.close_door()
        2 => party.host.send(Server.seats.set_accounts_only(party.id, true))
        3 => {
          party.unveil(1)
          party.finish()
        }
        else => {}
      }

      next = by_key("phone{step}", " {key[..5].lower_ascii()}-\u{a0}{key[5..]}")
      expect party.bottle(next, 1).my_guess?.place == "France › Burgundy › Chablis"
      expect phone.send(Server.evenings.summary(party.id)) fails e and e.kind is :signed_out
      expect phone.send(Server.seat_keys.renew()) fails e and e.kind is :signed_out
      phone = next
    }

    expect party.totals() == [("Gil", 20)]
  })
}

test "a new key ends the old one, and a removed guest is only told so" {
  play(() => {
    (party, since) = (stocked(), checkpoint())
    gil = party.walk_in("Gil")
    party.pour(1)
    gil.send(party.guess(1, "Chablis"))
    (first, second) = (gil.send(Server.seat_keys.renew()), gil.send(Server.seat_keys.renew()))
    expect key_refusal(first) == key_refusal("ACDEFHJKMNPQ")
      and key_refusal(first).contains("No seat has")
    expect key_refusal("") == key_refusal(first)

    party.unveil(1)
    party.remove_taster("Gil")
    reply = anonymous().post_call(Server.seat_keys.use_key(second))
    expect reply.text_at("message") == "The host has removed you from this evening."
    expect not reply.contains(party.id) and not reply.header_text.lower_ascii().contains("cookie")
    third = gil.send(Server.seat_keys.renew())
    expect [first, second, third].map(key => gil.send(Server.seat_keys.note_written(key)))
      == [false, false, true]
    party.let_back("Gil")
    expect party.bottle(by_key("tablet", third), 1).my_points == 20
    expect party.totals() == [("Gil", 20)]
    for key in [first, second, third] {
      expect since.places_reached(key).is_empty() and count_writes_containing(key) == 0
    }
  })
}

test "only a guest with a seat gets a key, and it gives nobody a second seat" {
  play(() => {
    (party, other) = (stocked(), hugos_evening())
    (ann, gil, ivy) = (party.seat("Ann"), party.walk_in("Gil"), party.walk_in("Ivy"))
    for person in [ann, party.host, signed_in("admin"), party.arrive("Ned"), anonymous()] {
      expect person.send(Server.seat_keys.renew()) fails _
    }

    key = gil.send(Server.seat_keys.renew())
    for person in [ann, ivy] {
      expect person.send(Server.seat_keys.use_key(key)) fails e and e.code == "already_signed_in"
    }

    expect gil.send(Server.evenings.summary(party.id)).seat_name == "Gil"
    tablet = by_key("tablet", key)
    expect tablet.send(Server.guests.take_seat(party.code(), "Gus")) == party.id
    expect tablet.send(Server.guests.take_seat(other.code(), "Gil")) fails e
      and e.kind is :forbidden
    expect party.seated_names() == ["Ann", "Gil", "Ivy"]
  })
}

test "when several phones enter a key at once, just one is left in the seat" {
  set_time_limit(3m)
  play(() => {
    party = stocked()
    gil = party.walk_in("Gil")
    key = gil.send(Server.seat_keys.renew())
    phones = simulate(only: [], () => tasks.map_index(3, i => by_key("phone{i}", key))) + [gil]
    replies = phones.map(phone => phone.post_call(Server.evenings.summary(party.id)))
    expect replies.map(reply => reply.status()).sorted() == [200, 401, 401, 401]
    expect party.seated_names() == ["Gil"]
  })
}

test "a key that's used while it's being replaced either works or is replaced, and never both" {
  set_time_limit(3m)
  play(() => {
    gil = stocked().walk_in("Gil")
    key = gil.send(Server.seat_keys.renew())
    calls = [
      gil.new_call(Server.seat_keys.renew()),
      anonymous().new_call(Server.seat_keys.use_key(key)),
    ]
    replies = simulate(only: [], () => tasks.map_index(2, i => calls[i].send()))
    expect replies.count(reply => reply.status() == 200) == 1
  })
}

// ## On the page

test "a key returns a guest to their seat on another phone, and signs out the first"
    with test_tabs {
  play(() => {
    party = stocked()
    (first, key) = walked_in(party, "Gil")
    party.pour(1)
    seal(first, party, 1, ["France", "Burgundy"])
    party.unveil(1)
    party.pour(2)
    seal(first, party, 2, ["Italy", "Piedmont"])
    party.add_place(party.place("Piedmont"), "Gavi")
    party.close_door()
    wait(2s)

    // The first phone is either following the evening, or has a guess that's yet to get through.
    is_guessing = each(false, true)
    if is_guessing {
      first.click("Gavi")
      first.set_network(:offline)
      first.click("Seal my guess")
    }

    second = enter_key("second", "{key[..4]} {key[4..8]} {key[8..]}".lower_ascii())
    expect second.address() == "/evenings/{party.id}"
    second.visit("/evenings/{party.id}/bottles/2")
    expect second.is_checked("Piedmont")
    second.click("Barolo")
    second.type("A remark for the reveal (optional)", "Tar and roses")
    second.click("Seal my guess")
    first.set_network(:ok)
    expect becomes_true(1m, () => first.is_visible("Your session has ended."))
    expect first.is_visible("I have a seat key")
    for new_guess in ["Tar and roses", "Piedmont › Barolo"] {
      expect second.received_text().contains(new_guess)
        and not first.received_text().contains(new_guess)
    }

    party.unveil(2)
    party.finish()
    kill()
    start([])
    third = enter_key("third", key)
    third.click("See the final standings")
    expect party.totals() == [("Gil", 30)] and third.has_text(css("tbody tr"), "30")
  })
}

test "a new key ends the old one, and nobody else is sent either" with test_tabs {
  set_time_limit(3m)
  play(() => {
    party = stocked()
    (ann, since) = (party.seat("Ann"), checkpoint())
    others = [
      party.host.open_tab("/evenings/{party.id}/tasters"),
      party.host.open_tab("/room/{party.id}"),
      ann.open_tab("/evenings/{party.id}"),
      signed_in("admin").open_tab("/people"),
    ]

    (gil, old_key) = walked_in(party, "Gil")
    party.pour(1)
    seal(gil, party, 1, ["France", "Burgundy", "Chablis"])
    gil.click("Seat key")
    gil.click("Get a new key")
    new_key = write_down_key(gil)
    expect enter_key("second", old_key).is_visible("No seat has that key. Check what you've typed.")

    party.unveil(1)
    party.remove_taster("Gil")
    third = enter_key("third", new_key)
    expect third.is_visible("The host has removed you from this evening.")
    expect not third.received_text().contains(party.id)
    party.let_back("Gil")
    third.click("Return to my seat")
    expect third.is_visible("You're seated as Gil") and party.totals() == [("Gil", 20), ("Ann", 0)]

    wait(5s)
    for key in [old_key, new_key] {
      expect not others.any(tab => tab.received_text().contains(key))
      expect since.places_reached(key).is_empty()
    }
  })
}

test "a key whose reply is lost can be entered again" with test_tabs {
  play(() => {
    party = stocked()
    (_, key) = walked_in(party, "Gil")
    tab = open_tab("/", browser: "second")
    tab.click("I have a seat key")
    tab.type("Seat key", key)
    tab.set_network(:lost_reply(1))
    tab.click("Return to my seat")
    expect becomes_true(1m, () => tab.is_visible("You're seated as Gil"))
    expect party.seated_names() == ["Gil"]
  })
}

test "a phone that a key has signed out can take the seat back, or walk in as someone else"
    with test_tabs {
  play(() => {
    party = stocked()
    (first, key) = walked_in(party, "Gil")
    _ = enter_key("second", key)
    expect becomes_true(1m, () => first.is_visible("Your session has ended."))
    if each(false, true) {
      first.click("I have a seat key")
      first.type("Seat key", key)
      first.click("Return to my seat")
      expect first.is_visible("You're seated as Gil") and party.seated_names() == ["Gil"]
    } else {
      first.visit("/?code={party.code()}")
      first.type("Your name", "Ivy")
      first.click("Walk in")
      expect first.is_visible("You're seated as Ivy") and write_down_key(first) != key
    }
  })
}

test "a key ends with its evening, and a seat at another doesn't bring it back" with test_tabs {
  play(() => {
    (party, other) = (on_classic_map(["Chablis", "Spain"]), hugos_evening())
    ivy = party.walk_in("Ivy")
    key = ivy.send(Server.seat_keys.renew())
    party.host.send(Server.evenings.delete(party.id, Seen.of(details("Harvest"))))
    unknown = "No seat has that key. Check what you've typed."
    expect enter_key("second", key).is_visible(unknown)
    expect ivy.send(Server.seat_keys.renew()) fails e and e.message == "You don't have a seat yet."

    tab = ivy.open_tab("/?code={other.code()}")
    tab.type("Your name for this evening", "Ivy")
    tab.click("Take a seat")
    expect other.seated_names() == ["Ivy"]
    expect enter_key("third", key).is_visible(unknown)
    expect enter_key("fourth", write_down_key(tab)).is_visible("You're seated as Ivy")
  })
}
