import test_tabs { css, open_tab }
import server/scenarios { anonymous, becomes_true, kill, start }
import ./evenings
import ./helpers/accounts { create_account_by_form, host_named, joined, signed_in }
import ./helpers/party { planned, stocked }
import ./helpers/spellings { look_alikes }
import ./main { play }

with scenarios

test "a taster takes a seat by the code, and the host sees them arrive" with test_tabs {
  play(() => {
    party = planned()
    door = party.host.open_tab("/evenings/{party.id}/tasters")
    expect door.is_visible("0 tasters") and door.texts(css(".door-code")) == [party.code()]

    tab = joined("ann").open_tab("/")
    tab.type("Door code", "OOOOOO")
    tab.click("Take a seat")
    expect tab.is_visible("No evening has that code. Check it with your host.")
    tab.type("Door code", party.code().lower_ascii())
    tab.click("Take a seat")
    expect tab.address() == "/evenings/{party.id}" and not tab.is_visible("Tasters")
    expect becomes_true(5s, () => door.texts(css(".taster")) == ["ann"])
  })
}

test "the host's link brings a newcomer through creating an account to their seat" with test_tabs {
  play(() => {
    party = planned()
    door = party.host.open_tab("/evenings/{party.id}/tasters")
    door.click("Copy the link")
    expect (door.copied() else "").ends_with("/?code={party.code()}")

    tab = open_tab("/?code={party.code()}", browser: "phone")
    tab.click("Create an account")
    create_account_by_form(tab, "ann", "ann", "a-password")
    tab.click("Take a seat")
    expect tab.address() == "/evenings/{party.id}"
  })
}

test "joining twice takes one seat, and the host takes none" {
  play(() => {
    party = planned()
    ann = party.seat("ann")
    for person in [ann, copy party.host] {
      expect person.send(Server.seats.join(party.code())) == party.id
      expect person.send(Server.evenings.mine()).map(it => it.taster_count) == [1]
    }
  })
}

test "a removed taster stays out until the host lets them back" with test_tabs {
  play(() => {
    party = planned()
    ann = party.seat("ann")
    door = party.host.open_tab("/evenings/{party.id}/tasters")
    door.click("Remove ann")
    door.click("Remove")
    expect door.is_visible("0 tasters") and ann.send(Server.evenings.mine()).is_empty()
    expect ann.send(Server.evenings.summary(party.id)) fails e and e.kind is :forbidden
    expect ann.send(Server.seats.join(party.code())) fails e and e.message.contains("removed you")
    door.click("Let ann back")
    expect ann.send(Server.evenings.summary(party.id)).taster_count == 1
  })
}

test "a taster can't see the code or the list of tasters, or remove anyone" {
  play(() => {
    party = planned()
    (ann, _) = (party.seat("ann"), party.seat("bo"))
    expect ann.send(Server.evenings.summary(party.id)).code is none
    expect ann.send(Server.seats.guest_list(party.id)) fails e and e.kind is :forbidden
    removing = Server.seats.set_seat(party.id, party.taster_id("bo"), :removed)
    expect ann.send(removing) fails e and e.kind is :forbidden
  })
}

test "nobody without a seat sees an evening, whatever their role" {
  play(() => {
    party = planned()
    expect anonymous().send(Server.evenings.summary(party.id)) fails e and e.kind is :signed_out
    for stranger in [joined("mal"), host_named("hugo"), signed_in("admin")] {
      expect stranger.send(Server.evenings.summary(party.id)) fails e and e.kind is :not_found
    }
  })
}

test "a code that reads right gives a seat, whatever was pasted with it" {
  play(() => {
    (party, ann) = (planned(), joined("ann"))
    code = party.code()
    for typed in look_alikes(code[..3], code[3..]) {
      expect ann.send(Server.seats.join(typed)) == party.id
    }
  })
}

test "the host closes the door on newcomers, and opens it again" with test_tabs {
  play(() => {
    party = stocked()
    (ann, _, cy) = (party.seat("ann"), party.seat("bo"), joined("cy"))
    has_begun = each(false, true)
    if has_begun { party.pour(1) }
    party.remove_taster("bo")
    party.host.open_tab("/evenings/{party.id}/tasters").click("Close the door")
    kill()
    start([])

    tab = cy.open_tab("/?code={party.code()}")
    tab.click("Take a seat")
    expect tab.is_visible("The door is closed. Ask your host to open it.")
    expect not tab.received_text().contains(party.id)
      and not tab.received_text().contains("Harvest")
    expect cy.send(Server.evenings.summary(party.id)) fails e and e.kind is :not_found
    room = party.host.open_tab("/room/{party.id}")
    expect room.is_visible("The door is closed") and not room.screen().contains(party.code())

    expect ann.send(Server.seats.join(party.code())) == party.id
    expect ann.send(Server.seats.set_door(party.id, false)) fails e and e.kind is :forbidden
    if has_begun { ann.send(party.guess(1, "France")) }
    door = party.host.open_tab("/evenings/{party.id}/tasters")
    door.click("Let bo back")
    expect party.seated_names() == ["ann", "bo"]

    door.click("Open the door")
    tab.click("Take a seat")
    expect tab.address() == "/evenings/{party.id}"
    expect becomes_true(5s, () => room.screen().contains(party.code()))
  })
}
