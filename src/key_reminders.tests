// A guest is shown their key, or reminded to get one, until they've written it down.
import random
import test_server { NetworkMode }
import test_tabs { BrowserTab, css, open_tab }
import server/scenarios { TestClient, kill, start, wait }
import ./helpers/party { on_classic_map }
import ./helpers/phones { at_the_door, enter_key, walked_in, write_down_key }
import ./main { play }
import ./seat_keys

with scenarios, test_tabs

const renewing = "/_calls/seat_keys/renew"

fn is_shown_a_key(tab: BrowserTab) -> Bool { tab.count(css(".seat-key")) > 0 }
fn is_reminded(tab: BrowserTab) -> Bool { tab.is_visible("Get my key") }

test "a guest whose first key is lost, or isn't written down, is reminded until one is" {
  play(() => {
    party = on_classic_map(["Chablis"])
    ivy = at_the_door(party, "Ivy")
    (is_lost, reloads) = each((true, true), (true, false), (false, true))
    if is_lost { ivy.set_network(:lost_reply(100), only: renewing) }
    ivy.click("Walk in")
    wait(if reloads { 3s } else { 2m })
    ivy.set_network(:ok)
    if reloads { ivy.reload() }
    expect is_reminded(ivy) and (reloads or ivy.screen().contains("may or may not have been saved"))

    ivy.click("Get my key")
    key = write_down_key(ivy)
    expect not is_reminded(ivy)
    ivy.reload()
    expect not is_reminded(ivy)

    second = enter_key("second", key)
    expect second.is_visible("You're seated as Ivy") and not is_reminded(second)
    expect party.seated_names() == ["Ivy"]
  })
}

test "so is one whose new key is lost, but not one who has written theirs down" {
  play(() => {
    party = on_classic_map(["Chablis"])
    ((gil, _), (ann, anns_key)) = (walked_in(party, "Gil"), walked_in(party, "Ann"))
    gil.click("Seat key")
    gil.set_network(:lost_reply(100), only: renewing)
    gil.click("Get a new key")
    wait(3s)
    gil.set_network(:ok)
    for tab in [gil, ann] { tab.reload() }
    expect is_reminded(gil) and not is_reminded(ann)
    gil.click("Get a new key")
    expect is_shown_a_key(gil)

    kill()
    start([])
    for tab in [gil, ann] { tab.reload() }
    expect is_reminded(gil) and not is_reminded(ann)
    expect enter_key("second", anns_key).is_visible("You're seated as Ann")
  })
}

test "a guest who returns by a key isn't reminded, though they never said that they had it" {
  play(() => {
    first = at_the_door(on_classic_map(["Chablis"]), "Ivy")
    first.click("Walk in")
    second = enter_key("second", first.texts(css(".seat-key"))[0])
    expect second.is_visible("You're seated as Ivy") and not is_reminded(second)
  })
}

test "writing down a key that another tab has replaced doesn't end the reminder" {
  play(() => {
    first = at_the_door(on_classic_map(["Chablis"]), "Ivy")
    first.click("Walk in")
    other = open_tab("/account", browser: "Ivy")
    other.click("Get a new key")
    other.close()
    _ = write_down_key(first)
    expect first.is_visible("That key has since been replaced, so it won't work.")
    expect is_reminded(first)
  })
}

test "a key stays on the screen until the server has heard that it's written down" {
  play(() => {
    ivy = at_the_door(on_classic_map(["Chablis"]), "Ivy")
    ivy.click("Walk in")
    ivy.set_network(:offline)
    key = write_down_key(ivy)
    wait(2m)
    ivy.set_network(:ok)
    expect write_down_key(ivy) == key
    ivy.reload()
    expect not is_reminded(ivy)
    expect enter_key("second", key).is_visible("You're seated as Ivy")
  })
}

// ## Any order of events

// Someone who is signed in can't use a key, so their try moves no seat.
fn works(key: Str, signed_in: TestClient) -> Bool {
  signed_in.post_call(Server.seat_keys.use_key(key)).contains("already_signed_in")
}

fn upset_network(tab: BrowserTab, edit rng: random.Rng) {
  mode = match rng.below(6) {
    0 => NetworkMode.lost_reply(100)
    1 => :lost_reply(1)
    2 => :lost_request(100)
    3 => :late_request(50s)
    4 => :late_reply(10s)
    else => return
  }

  tab.set_network(mode, only: "/_calls/seat_keys/", optional: true)
}

test "whatever is lost or late, a guest sees a key or a reminder, or has written down one that works" {
  set_time_limit(3m)
  play(() => {
    var rng = random.new(u64(each(0..6))), written = List<Text>()
    party = on_classic_map(["Chablis"])
    tab = at_the_door(party, "Ivy")
    for step in 0..25 {
      upset_network(tab, edit rng)
      if step == 0 {
        tab.click("Walk in")
      } else if not is_shown_a_key(tab) {
        if tab.address() != "/account" { tab.click("Seat key") }
        tab.click("Get a new key")
      } else if rng.below(4) == 0 {
        tab.press("escape")
      } else {
        written.push(write_down_key(tab))
      }

      wait(if rng.below(2) == 0 { 3s } else { 1m })
      tab.set_network(:ok)
      if rng.below(3) == 0 { tab.reload() } else { wait(40s) }
      expect is_shown_a_key(tab) or is_reminded(tab) or written.any(key => works(key, party.host))
    }

    wait(1m)  // for any request that's still on its way
    expect is_shown_a_key(tab) or is_reminded(tab) or written.any(key => works(key, party.host))
  })
}
