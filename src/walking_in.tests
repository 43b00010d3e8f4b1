// Guests at their phones, from the front page to their seats.
import test_tabs { css, open_tab }
import server/scenarios { becomes_true, checkpoint, kill, start, wait }
import ./guests
import ./helpers/accounts { create_account_by_form }
import ./helpers/party { hugos_evening, stocked }
import ./helpers/phones { at_the_door, enter_key, seal, walked_in, write_down_key }
import ./main { play }
import ./seats

with scenarios, test_tabs

test "a visitor follows the link, gives a name and plays, and only the host sees them marked" {
  play(() => {
    party = stocked()
    (ann, since) = (party.seat("Ann"), checkpoint())
    (gil, _) = walked_in(party, "Gil")
    party.pour(1)
    seal(gil, party, 1, ["France", "Burgundy", "Meursault"])
    ann.send(party.guess(1, "France"))
    kill()
    start([])
    gil.reload()
    expect gil.is_checked("Meursault") and gil.is_visible("You're seated as Gil")

    party.unveil(1)
    expect party.totals() == [("Gil", 6), ("Ann", 4)] and since.outgoing_calls("MAIL").is_empty()
    hana = party.host.open_tab("/evenings/{party.id}/tasters")
    expect hana.count(css("li", showing: "Guest")) == 1
    expect hana.has_text(css("li", showing: "Gil"), "Guest")
    party.finish()
    for tab in [hana, gil] {
      tab.visit("/evenings/{party.id}/standings")
      expect tab.screen().contains("Gil") and not tab.screen().contains("Guest")
    }
  })
}

test "a visitor is refused a name that's taken, a closed door and an evening that has ended" {
  play(() => {
    party = stocked()
    _ = party.seat("Ann")
    tab = at_the_door(party, "ÁNN")
    tab.click("Walk in")
    expect tab.is_visible("Someone at this evening already has that name. Choose another.")
    tab.type("Your name", "Ann B.")
    tab.click("Walk in")
    expect tab.is_visible("You're seated as Ann B.")

    party.close_door()
    ivy = at_the_door(party, "Ivy")
    ivy.click("Walk in")
    expect ivy.is_visible("The door is closed. Ask your host to open it.")
    expect not ivy.received_text().contains(party.id)
      and not ivy.received_text().contains("Harvest")

    party.open_door()
    party.pour(1)
    party.unveil(1)
    party.finish()
    ivy.click("Walk in")
    expect ivy.is_visible("This evening has ended.")
    ivy.type("Door code", "OOOOOO")
    ivy.click("Walk in")
    expect ivy.is_visible("No evening has that code. Check it with your host.")
    expect party.seated_names() == ["Ann", "Ann B."]
  })
}

test "whichever reply is lost on the way in, there's one seat, and its guest is signed in, with a key" {
  play(() => {
    party = stocked()
    ivy = at_the_door(party, "Ivy")
    call = each("guests/walk_in", "guests/take_seat", "seat_keys/renew")
    ivy.set_network(:lost_reply(each(1, 100)), only: "/_calls/{call}")
    ivy.click("Walk in")
    wait(2m)
    ivy.set_network(:ok)
    if each(false, true) { ivy.reload() }
    wait(1m)
    if ivy.is_visible("Walk in") {
      ivy.type("Your name", "Ivy")
      ivy.click("Walk in")
    } else if ivy.is_visible("Take a seat") {
      ivy.click("Take a seat")
    }

    expect party.seated_names() == ["Ivy"] and ivy.is_visible("You're seated as Ivy")
    if ivy.count(css(".seat-key")) == 0 {
      ivy.visit("/account")
      ivy.click("Get a new key")
    }

    expect enter_key("tablet", write_down_key(ivy)).is_visible("You're seated as Ivy")
  })
}

test "a guest whose name is taken between their two steps is asked for another" {
  play(() => {
    party = stocked()
    tab = at_the_door(party, "Gil")
    tab.set_network(:late_request(5s), only: "/_calls/guests/take_seat")
    tab.click("Walk in")
    _ = party.walk_in("GIL")
    expect becomes_true(20s, () => tab.screen().contains("already has that name"))
    tab.type("Your name for this evening", "Gil B.")
    tab.click("Take a seat")
    expect party.seated_names() == ["GIL", "Gil B."]
  })
}

test "for another evening, a guest is told to create an account or sign out" {
  play(() => {
    (party, other) = (stocked(), hugos_evening())
    (gil, _) = walked_in(party, "Gil")
    gil.visit("/?code={other.code()}")
    gil.click("Take a seat")
    expect gil.screen().contains("To join another, create an account or sign out.")
    expect not gil.received_text().contains(other.id)
      and not gil.received_text().contains("Vendange")
    expect other.seated_names().is_empty() and not gil.is_visible("Plan an evening")
  })
}

test "under accounts only a visitor is asked for an account, and seated guests carry on" {
  play(() => {
    party = stocked()
    (ann, gil, early) = (party.seat("Ann"), party.walk_in("Gil"), party.arrive("Ned"))
    hana = party.host.open_tab("/evenings/{party.id}/tasters")
    expect not hana.is_checked("Accounts only")
    hana.click("Accounts only")

    ivy = at_the_door(party, "Ivy")
    ivy.click("Walk in")
    expect ivy.is_visible("This evening is for accounts only. Sign in or create an account.")
    expect early.send(Server.guests.take_seat(party.code(), "Ned")) fails e
      and e.code == "accounts_only"

    // He has typed the code, and doesn't have to type it again.
    bo = open_tab("/", browser: "Bo")
    bo.type("Door code", party.code())
    bo.type("Your name", "Bo")
    bo.click("Walk in")
    expect bo.is_visible("This evening is for accounts only. Sign in or create an account.")
    bo.click("Create an account")
    create_account_by_form(bo, "Bo", "Bo", "a-password")
    bo.click("Take a seat")

    party.pour(1)
    gil.send(party.guess(1, "France"))
    expect gil.send(Server.guests.take_seat(party.code(), none)) == party.id
    expect ann.send(Server.seats.set_accounts_only(party.id, false)) fails e
      and e.kind is :forbidden
    wait(2s)
    hana.click("Accounts only")
    ivy.click("Walk in")
    expect party.seated_names() == ["Ann", "Bo", "Gil", "Ivy"]

    party.unveil(1)
    party.finish()
    expect party.host.send(Server.seats.set_accounts_only(party.id, true)) fails e
      and e.message == "This evening has ended."
  })
}
