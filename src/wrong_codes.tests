import test_tabs { BrowserTab }
import server/scenarios { wait }
import ./account { joined }
import ./main { play }
import ./party { planned }

with scenarios

const wait_message = "You've entered too many wrong codes. Wait ten minutes, and then try again."

fn enter(tab: BrowserTab, code: Str) {
  tab.type("Door code", code)
  tab.click("Take a seat")
}

test "ten wrong codes shut one account out for ten minutes" with test_tabs {
  play(() => {
    party = planned()
    (cy, di) = (joined("cy").open_tab("/"), joined("di").open_tab("/"))
    for _ in 0..9 { enter(cy, "OOOOOO") }
    enter(cy, party.code())
    for _ in 0..10 { enter(di, "OOOOOO") }
    expect di.is_visible("No evening has that code. Check it with your host.")
    enter(di, party.code())
    expect di.is_visible(wait_message)
    _ = party.seat("ed")
    expect party.seated_names() == ["cy", "ed"]

    wait(9m + 50s)
    enter(di, party.code())
    expect di.is_visible(wait_message)
    wait(10s)
    enter(di, party.code())
    expect party.seated_names() == ["cy", "di", "ed"]
  })
}
