import test_tabs { css }
import server/scenarios { kill, start }
import ./account
import ./evenings
import ./main { play }
import ./party { named, planned, rename_account, stocked }
import ./seats

with scenarios

test "a newcomer whose name reads like a seat's is asked for another" with test_tabs {
  play(() => {
    party = planned()
    _ = named("first", "René").send(Server.seats.join(party.code()))
    second = named("second", "rene")
    tab = second.open_tab("/?code={party.code()}")
    tab.click("Take a seat")
    expect second.send(Server.evenings.mine()).is_empty()
    expect tab.is_visible("Someone at this evening already has that name. Choose another.")
    tab.type("Your name for this evening", "Rene B.")
    tab.click("Take a seat")
    expect tab.address() == "/evenings/{party.id}"
    expect party.seated_names() == ["René", "Rene B."]
    expect second.send(Server.account.my_name()) == "rene"

    party.remove_taster("René")
    third = named("third", "RENÉ").open_tab("/?code={party.code()}")
    third.click("Take a seat")
    third.type("Your name for this evening", "RENÉ")
    third.click("Take a seat")
    expect third.is_visible("Someone at this evening already has that name. Choose another.")
    expect party.seated_names() == ["Rene B."]
  })
}

test "renaming an account changes no seat, during the tasting or after it" with test_tabs {
  play(() => {
    party = stocked()
    (ann, bob) = (party.seat("Ann"), party.seat("Bob"))
    party.pour(1)
    rename_account(bob, "Ann")
    expect party.seated_names() == ["Ann", "Bob"]

    ann.send(party.guess(1, "Chablis"))
    bob.send(party.guess(1, "France"))
    party.unveil(1)
    party.host.send(Server.evenings.finish(party.id))
    rename_account(ann, "Bob")
    if each(false, true) {
      kill()
      start([])
    }

    tab = bob.open_tab("/evenings/{party.id}/bottles/1")
    expect tab.texts(css(".pin")) == ["Bob 4", "Ann 20"]
    tab.click("Standings")
    expect tab.texts(css(".taster")) == ["Ann", "Bob"] and tab.texts(css(".total")) == ["20", "4"]
    expect party.host.open_tab("/room/{party.id}").is_visible("Ann wins the evening")
  })
}
