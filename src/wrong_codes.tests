import random
import tasks
import test_tabs { BrowserTab }
import server/scenarios { move_clock, wait }
import ./account { joined }
import ./main { play }
import ./party { planned }
import ./seats

with scenarios

const wait_message = "You've entered too many wrong codes. Wait ten minutes, and then try again."

fn enter(tab: BrowserTab, code: Str) {
  tab.type("Door code", code)
  tab.click("Take a seat")
}

test "ten wrong codes shut one account out for ten minutes" with test_tabs {
  play(() => {
    party = planned()
    (cy, di) = (joined("cy").open_tab("/"), joined("di").open_tab("/"))
    for _ in 0..9 { enter(cy, "OOOOOO") }
    enter(cy, party.code())
    for _ in 0..10 { enter(di, "OOOOOO") }
    expect di.is_visible("No evening has that code. Check it with your host.")
    enter(di, party.code())
    expect di.is_visible(wait_message)
    _ = party.seat("ed")
    expect party.seated_names() == ["cy", "ed"]

    wait(9m + 50s)
    enter(di, party.code())
    expect di.is_visible(wait_message)
    wait(10s)
    enter(di, party.code())
    expect party.seated_names() == ["cy", "di", "ed"]
  })
}

// The model counts in seconds, and is written from NOTES.md.
test "a code is refused just when ten wrong ones have come within ten minutes" (seed: u64) {
  set_time_limit(3m)
  play(() => {
    party = planned()
    (ann, right_code) = (party.seat("ann"), party.code())
    var rng = random.new(seed), second = 0, shut_until = 0, wrong = List<Int>()
    for _ in 0..150 {
      gap = [0, 0, 0, 0, 10, 10, 60, 60, 100, 300][rng.below(10)]
      move_clock(1s * gap)
      second += gap

      is_right = rng.below(4) == 0
      reply = ann.post_call(Server.seats.join(if is_right { right_code } else { "OOOOOO" }))
      is_shut_out = second < shut_until
      expect reply.contains(wait_message) == is_shut_out
      expect reply.contains(party.id) == (is_right and not is_shut_out)
      if not is_right and not is_shut_out {
        wrong.push(second)
        if wrong.count(then => second - then < 600) >= 10 { shut_until = second + 600 }
      }
    }
  })
}

test "sending codes all at once gets no more of them tried" {
  set_time_limit(3m)
  play(() => {
    ann = joined("ann")
    guess = Server.seats.join("OOOOOO")
    replies = simulate(only: [], () => tasks.map_index(14, _ => ann.post_call(guess)))
    expect replies.count(reply => reply.contains(wait_message)) == 4
  })
}
