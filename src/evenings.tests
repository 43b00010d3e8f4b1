import test_tabs { css }
import server/scenarios
import ./account { joined }
import ./main { play }
import ./party { details, host_named }

with scenarios

test "a host plans an evening, and sees their own with the latest first" with test_tabs {
  play(() => {
    (hana, hugo) = (host_named("hana"), host_named("hugo"))
    _ = hana.send(Server.evenings.plan(details("Spring reds", day: 20)))
    _ = hugo.send(Server.evenings.plan(details("Hugo's whites")))
    tab = hana.open_tab("/")
    tab.click("Plan an evening")
    tab.type("Title", "Old vines")
    tab.type("Date", "2027-03-05")
    tab.click("Create the evening")
    tab.visit("/")
    expect tab.texts(css(".evenings h2")) == ["Spring reds", "Old vines"]
  })
}

test "a taster can't plan an evening" with test_tabs {
  play(() => {
    ann = joined("ann")
    expect not ann.open_tab("/").is_visible("Plan an evening")
    expect ann.send(Server.evenings.plan(details("Mine"))) fails e and e.kind is :forbidden
  })
}
