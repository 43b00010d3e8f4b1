// A guest is shown their key, or reminded to get one, until they've written it down.
import test_tabs { BrowserTab, css }
import server/scenarios { kill, start, wait }
import ./main { play }
import ./party { with_a_chablis }
import ./walking_in { at_the_door, enter_key, walked_in, write_down_key }

with scenarios, test_tabs

const renewing = "/_calls/seat_keys/renew"

fn is_reminded(tab: BrowserTab) -> Bool { tab.is_visible("Get my key") }

test "a guest whose first key is lost, or isn't written down, is reminded until one is" {
  play(() => {
    party = with_a_chablis()
    ivy = at_the_door(party, "Ivy")
    (is_lost, reloads) = each((true, true), (true, false), (false, true))
    if is_lost { ivy.set_network(:lost_reply(100), only: renewing) }
    ivy.click("Walk in")
    wait(if reloads { 3s } else { 2m })
    ivy.set_network(:ok)
    if reloads { ivy.reload() }
    expect is_reminded(ivy)

    ivy.click("Get my key")
    key = write_down_key(ivy)
    expect not is_reminded(ivy)
    ivy.reload()
    expect not is_reminded(ivy)

    second = enter_key("second", key)
    expect second.is_visible("You're seated as Ivy") and not is_reminded(second)
    expect party.seated_names() == ["Ivy"]
  })
}

test "so is one whose new key is lost, but not one who has written theirs down" {
  play(() => {
    party = with_a_chablis()
    ((gil, _), (ann, anns_key)) = (walked_in(party, "Gil"), walked_in(party, "Ann"))
    gil.click("Seat key")
    gil.set_network(:lost_reply(100), only: renewing)
    gil.click("Get a new key")
    wait(3s)
    gil.set_network(:ok)
    for tab in [gil, ann] { tab.reload() }
    expect is_reminded(gil) and not is_reminded(ann)

    kill()
    start([])
    for tab in [gil, ann] { tab.reload() }
    expect is_reminded(gil) and not is_reminded(ann)
    expect enter_key("second", anns_key).is_visible("You're seated as Ann")
  })
}

test "a guest who returns by a key isn't reminded, though they never said that they had it" {
  play(() => {
    first = at_the_door(with_a_chablis(), "Ivy")
    first.click("Walk in")
    second = enter_key("second", first.texts(css(".seat-key"))[0])
    expect second.is_visible("You're seated as Ivy") and not is_reminded(second)
  })
}
