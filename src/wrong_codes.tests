import random
import tasks
import test_tabs { BrowserTab }
import server/scenarios { TestClient, anonymous, as_user, kill, move_clock, start, wait }
import ../share/names { UserName }
import ./guests
import ./helpers/accounts { joined }
import ./helpers/party { on_classic_map, planned, stocked }
import ./main { play, play_with }
import ./seat_keys
import ./seats

with scenarios

const wait_message = "You've entered too many wrong codes. Wait ten minutes, and then try again."

fn enter(tab: BrowserTab, code: Str) {
  tab.type("Door code", code)
  tab.click("Take a seat")
}

test "ten wrong codes shut one account out for ten minutes" with test_tabs {
  play(() => {
    party = planned()
    (cy, di) = (joined("cy").open_tab("/"), joined("di").open_tab("/"))
    for _ in 0..9 { enter(cy, "OOOOOO") }
    enter(cy, party.code())
    for _ in 0..10 { enter(di, "OOOOOO") }
    expect di.is_visible("No evening has that code. Check it with your host.")
    enter(di, party.code())
    expect di.is_visible(wait_message)
    _ = party.seat("ed")
    expect party.seated_names() == ["cy", "ed"]

    wait(9m + 50s)
    enter(di, party.code())
    expect di.is_visible(wait_message)
    wait(10s)
    enter(di, party.code())
    expect party.seated_names() == ["cy", "di", "ed"]
  })
}

// The model counts in seconds, and is written from NOTES.md.
test "a code is refused just when ten wrong ones have come within ten minutes" (seed: u64) {
  set_time_limit(3m)
  play(() => {
    party = planned()
    (ann, right_code) = (party.seat("ann"), party.code())
    var rng = random.new(seed), second = 0, shut_until = 0, wrong = List<Int>()
    for _ in 0..150 {
      gap = [0, 0, 0, 0, 10, 10, 60, 60, 100, 300][rng.below(10)]
      move_clock(1s * gap)
      second += gap

      is_right = rng.below(4) == 0
      reply = ann.post_call(Server.seats.join(if is_right { right_code } else { "OOOOOO" }))
      is_shut_out = second < shut_until
      expect reply.contains(wait_message) == is_shut_out
      expect reply.contains(party.id) == (is_right and not is_shut_out)
      if not is_right and not is_shut_out {
        wrong.push(second)
        if wrong.count(then => second - then < 600) >= 10 { shut_until = second + 600 }
      }
    }
  })
}

test "sending codes all at once gets no more of them tried" {
  set_time_limit(3m)
  play(() => {
    ann = joined("ann")
    guess = Server.seats.join("OOOOOO")
    replies = simulate(only: [], () => tasks.map_index(14, _ => ann.post_call(guess)))
    expect replies.count(reply => reply.contains(wait_message)) == 4
  })
}

// ## Visitors and guests

const network_message =
  "Too many wrong codes have been entered on this network. Wait ten minutes, and then try again."

// The server then takes each request's address from a header, as it does behind a proxy.
fn play_on_networks(scene: fn()) {
  play_with(["STET_BEHIND_PROXY=http", "HOSTS=127.0.0.1"], scene)
}

fn at_address(client: TestClient, address: Str) -> TestClient {
  client.with_header("x-forwarded-for", address)
}

test "fifty wrong codes shut a network's visitors out for ten minutes, and nobody else"
    with test_tabs {
  set_time_limit(3m)
  play_on_networks(() => {
    party = stocked()
    (code, bo) = (party.code(), at_address(joined("Bo"), "203.0.113.1"))
    visitor = at_address(anonymous(), "203.0.113.1")
    _ = tasks.map_index(
      40,
      i => walk_in_from("203.0.113.1", code, UserName.of("Guest {i}") else panic("it's short")),
    )
    expect party.seated_names().size == 40

    for _ in 0..49 {
      expect not visitor.send(Server.guests.walk_in("OOOOOO", "Jo"))
    }

    ivy = walk_in_from("203.0.113.1", code, "Ivy")
    expect not visitor.send(Server.guests.walk_in("OOOOOO", "Jo"))
    jo = visitor.open_tab("/?code={code}")
    jo.type("Your name", "Jo")
    jo.click("Walk in")
    expect jo.is_visible(network_message)

    expect bo.send(Server.seats.join(code)) == party.id
    party.pour(1)
    ivy.send(party.guess(1, "France"))
    expect visitor.send(Server.seat_keys.use_key(ivy.send(Server.seat_keys.renew()))) == party.id
    _ = walk_in_from("203.0.113.2", code, "Kit")

    wait(9m + 50s)
    jo.click("Walk in")
    expect jo.is_visible(network_message)
    wait(10s)
    jo.click("Walk in")
    expect jo.is_visible("You're seated as Jo") and party.seated_names().size == 44
  })
}

test "the addresses in an IPv6 /48 count as one network" {
  set_time_limit(3m)
  play_on_networks(() => {
    party = on_classic_map(["Chablis", "Spain"])
    for i in 1..=50 {
      visitor = at_address(anonymous(), "2001:db8:1:{i}::1")
      expect not visitor.send(Server.guests.walk_in("OOOOOO", "Jo"))
    }

    neighbor = at_address(anonymous(), "2001:db8:1:99::1")
    expect neighbor.send(Server.guests.walk_in(party.code(), "Jo")) fails e
      and e.message == network_message
    _ = walk_in_from("2001:db8:2::1", party.code(), "Kit")
    expect party.seated_names() == ["Kit"]
  })
}

test "a restart ends the wait, for an account and for a network" {
  set_time_limit(3m)
  play(() => {
    (party, ann) = (on_classic_map(["Chablis", "Spain"]), joined("Ann"))
    for _ in 0..10 { expect ann.send(Server.seats.join("OOOOOO")) is none }
    for _ in 0..50 {
      expect not anonymous().send(Server.guests.walk_in("OOOOOO", "Jo"))
    }

    expect ann.send(Server.seats.join(party.code())) fails e and e.message == wait_message
    expect anonymous().send(Server.guests.walk_in(party.code(), "Jo")) fails e
      and e.message == network_message

    kill()
    start([])
    expect ann.send(Server.seats.join(party.code())) == party.id
    _ = party.walk_in("Jo")
    expect party.seated_names() == ["Ann", "Jo"]
  })
}

fn walk_in_from(address: Str, code: Str, name: UserName) -> TestClient {
  reply = at_address(anonymous(), address).post_call(Server.guests.walk_in(code, name))
  guest = at_address(as_user(name).with_login(reply), address)
  expect guest.send(Server.guests.take_seat(code, name)) is not none
  guest
}

// The model counts in seconds, and is written from NOTES.md.
test "a network's codes are refused just when fifty wrong ones have come within ten minutes" (
  seed: u64,
) {
  set_time_limit(5m)
  play_on_networks(() => {
    party = planned()
    (ann, gil, right_code) = (party.seat("ann"), party.walk_in("Gil"), party.code())
    var rng = random.new(seed), second = 0, shut_until = [0, 0], wrong = List<(Int, Int)>()
    for _ in 0..400 {
      gap = if rng.below(20) == 0 { [10, 60, 100, 300][rng.below(4)] } else { 0 }
      move_clock(1s * gap)
      second += gap

      network = if rng.below(4) == 0 { 1 } else { 0 }
      (address, is_right) = ("203.0.113.{network + 1}", rng.below(4) == 0)
      code = if is_right { right_code } else { "OOOOOO" }
      if rng.below(20) == 0 {
        expect not at_address(ann, address)
          .post_call(Server.seats.join(code))
          .contains("this network")
        continue
      }

      reply = if rng.below(2) == 0 {
        at_address(gil, address).post_call(Server.guests.take_seat(code, none))
      } else {
        at_address(anonymous(), address).post_call(Server.guests.walk_in(code, "Jo"))
      }

      is_shut_out = second < shut_until[network]
      expect reply.contains(network_message) == is_shut_out
      expect (reply.contains(party.id) or reply.body == "true") == (is_right and not is_shut_out)
      if not is_right and not is_shut_out {
        wrong.push((network, second))
        if wrong.count(((from, then)) => from == network and second - then < 600) >= 50 {
          shut_until[network] = second + 600
        }
      }
    }
  })
}

test "visitors who send codes all at once get no more of them tried" {
  set_time_limit(3m)
  play(() => {
    guess = Server.guests.walk_in("OOOOOO", "Jo")
    for _ in 0..47 { expect not anonymous().send(guess) }
    replies = simulate(only: [], () => tasks.map_index(6, _ => anonymous().post_call(guess)))
    expect replies.count(reply => reply.contains(network_message)) == 3
  })
}
