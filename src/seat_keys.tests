import tasks
import server/scenarios { TestClient, anonymous, as_user, checkpoint, count_writes_containing }
import ./evenings
import ./guests
import ./helpers/accounts { signed_in }
import ./helpers/party { hugos_evening, stocked }
import ./helpers/phones { by_key, key_refusal }
import ./main { play }
import ./seats

with scenarios

test "a key moves a seat from phone to phone, whatever the door says, and signs the last one out" {
  play(() => {
    party = stocked()
    var phone = party.walk_in("Gil")
    key = phone.send(Server.seat_keys.renew())
    expect key.size == 12 and key.bytes.all(c => "ACDEFHJKMNPQRTUVWXY34679".has(c))
    party.pour(1)
    phone.send(party.guess(1, "Chablis"))
    for step in 0..4 {
      match step {
        1 => party.close_door()
        2 => party.host.send(Server.seats.set_accounts_only(party.id, true))
        3 => {
          party.unveil(1)
          party.finish()
        }
        else => {}
      }

      next = by_key("phone{step}", " {key[..5].lower_ascii()}-\u{a0}{key[5..]}")
      expect party.bottle(next, 1).my_guess?.place == "France › Burgundy › Chablis"
      expect phone.send(Server.evenings.summary(party.id)) fails e and e.kind is :signed_out
      expect phone.send(Server.seat_keys.renew()) fails e and e.kind is :signed_out
      phone = next
    }

    expect party.totals() == [("Gil", 20)]
  })
}

test "a new key ends the old one, and a removed guest is only told so" {
  play(() => {
    (party, since) = (stocked(), checkpoint())
    gil = party.walk_in("Gil")
    party.pour(1)
    gil.send(party.guess(1, "Chablis"))
    (first, second) = (gil.send(Server.seat_keys.renew()), gil.send(Server.seat_keys.renew()))
    expect key_refusal(first) == key_refusal("ACDEFHJKMNPQ")
      and key_refusal(first).contains("No seat has")
    expect key_refusal("") == key_refusal(first)

    party.unveil(1)
    party.remove_taster("Gil")
    reply = anonymous().post_call(Server.seat_keys.use_key(second))
    expect reply.text_at("message") == "The host has removed you from this evening."
    expect not reply.contains(party.id) and not reply.header_text.lower_ascii().contains("cookie")
    third = gil.send(Server.seat_keys.renew())
    expect [first, second, third].map(key => gil.send(Server.seat_keys.note_written(key)))
      == [false, false, true]
    party.let_back("Gil")
    expect party.bottle(by_key("tablet", third), 1).my_points == 20
    expect party.totals() == [("Gil", 20)]
    for key in [first, second, third] {
      expect since.places_reached(key).is_empty() and count_writes_containing(key) == 0
    }
  })
}

test "only a guest with a seat gets a key, and it gives nobody a second seat" {
  play(() => {
    (party, other) = (stocked(), hugos_evening())
    (ann, gil, ivy) = (party.seat("Ann"), party.walk_in("Gil"), party.walk_in("Ivy"))
    for person in [ann, party.host, signed_in("admin"), party.arrive("Ned"), anonymous()] {
      expect person.send(Server.seat_keys.renew()) fails _
    }

    key = gil.send(Server.seat_keys.renew())
    for person in [ann, ivy] {
      expect person.send(Server.seat_keys.use_key(key)) fails e and e.code == "already_signed_in"
    }

    expect gil.send(Server.evenings.summary(party.id)).seat_name == "Gil"
    tablet = by_key("tablet", key)
    expect tablet.send(Server.guests.take_seat(party.code(), "Gus")) == party.id
    expect tablet.send(Server.guests.take_seat(other.code(), "Gil")) fails e
      and e.kind is :forbidden
    expect party.seated_names() == ["Ann", "Gil", "Ivy"]
  })
}

test "when several phones enter a key at once, just one is left in the seat" {
  set_time_limit(3m)
  play(() => {
    party = stocked()
    gil = party.walk_in("Gil")
    key = gil.send(Server.seat_keys.renew())
    phones = simulate(only: [], () => tasks.map_index(3, i => by_key("phone{i}", key))) + [gil]
    replies = phones.map(phone => phone.post_call(Server.evenings.summary(party.id)))
    expect replies.map(reply => reply.status()).sorted() == [200, 401, 401, 401]
    expect party.seated_names() == ["Gil"]
  })
}

test "a key that's used while it's being replaced either works or is replaced, and never both" {
  set_time_limit(3m)
  play(() => {
    gil = stocked().walk_in("Gil")
    key = gil.send(Server.seat_keys.renew())
    calls = [
      gil.new_call(Server.seat_keys.renew()),
      anonymous().new_call(Server.seat_keys.use_key(key)),
    ]
    replies = simulate(only: [], () => tasks.map_index(2, i => calls[i].send()))
    expect replies.count(reply => reply.status() == 200) == 1
  })
}
