// Guests who create an account.
import tasks
import test_tabs { open_tab }
import server/scenarios { anonymous, as_user, checkpoint, wait }
import ./account
import ./evenings
import ./guests
import ./helpers/accounts { create_account_by_form, mailed_code, sign_in_by_form, signed_in }
import ./helpers/party { details, hugos_evening, planned_by, stocked }
import ./helpers/phones { by_key, creating_account, key_refusal, seal, walked_in }
import ./main { play }
import ./people
import ./seat_keys
import ./seats

with scenarios

test "a guest creates an account after the end, but not with an address that's taken"
    with test_tabs {
  play(() => {
    (party, other) = (stocked(), hugos_evening())
    ann = party.seat("Ann")
    (gil, key) = walked_in(party, "Gil")
    party.pour(1)
    seal(gil, party, 1, ["France", "Burgundy", "Meursault"])
    party.unveil(1)
    party.finish()

    gil.click("Your account")
    create_account_by_form(gil, "ann", "Gilbert", "gils-password")
    expect gil.is_visible(
      "That address already has an account or an invitation, so you're still a guest."
    )
    again = open_tab("/evenings/{party.id}", browser: "Gil")
    expect again.is_visible("You're seated as Gil") and again.is_visible("Seat key")
    again.close()
    expect [ann, signed_in("ann")].all(it => it.send(Server.account.my_name()) == "Ann")

    gil.click("Use another address")
    create_account_by_form(gil, "gil", "Gilbert", "gils-password")
    expect gil.value("Name") == "Gilbert" and not gil.is_visible("Seat key")
    expect party.totals() == [("Gil", 6), ("Ann", 0)]
      and key_refusal(key) == key_refusal("ACDEFHJKMNPQ")
    expect party.host.send(Server.seats.guest_list(party.id)).guest_ids.is_empty()

    tab = open_tab("/", browser: "second")
    sign_in_by_form(tab, "gil", "gils-password")
    tab.click("Harvest")
    expect tab.is_visible("You're seated as Gil")
    tab.visit("/?code={other.code()}")
    tab.click("Take a seat")
    expect other.seated_names() == ["Gilbert"]
  })
}

test "a guest who creates an account mid-evening keeps their one seat, or stays removed" {
  play(() => {
    (party, admin) = (stocked(), signed_in("admin"))
    var guest = party.walk_in("Gil")
    party.pour(1)
    guest.send(party.guess(1, "Chablis"))
    if each(false, true) {
      guest = by_key("tablet", guest.send(Server.seat_keys.renew()))
    }

    is_removed = each(false, true)
    if is_removed { party.remove_taster("Gil") }
    gil = as_user("gil").with_login(guest.post_call(creating_account(guest)))
    if is_removed {
      expect gil.send(Server.seats.join(party.code())) fails e and e.message.contains("removed you")
      expect gil.send(Server.evenings.mine()).is_empty() and party.seated_names().is_empty()
      party.let_back("Gil")
    }

    expect gil.send(Server.seats.join(party.code())) == party.id
    expect gil.send(Server.seat_keys.renew()) fails e and e.kind is :forbidden
    expect party.bottle(gil, 1).my_guess?.place == "France › Burgundy › Chablis"
    gil.send(party.guess(1, "Burgundy"))
    party.unveil(1)
    expect party.totals() == [("Gil", 10)]

    // He's now among the people, and can be made a host.
    person = admin.send(Server.people.list()).first_where(it => it.name == "Gilbert")
      else panic("not listed")
    admin.send(Server.people.set_role(person.id, :host))
    _ = planned_by(gil, details("Mine", day: 2))
    expect gil.send(Server.evenings.mine()).map(it => it.is_host) == [true, false]
  })
}

test "a guest needs the mailed code and a good password, and an invitation isn't theirs to take" {
  play(() => {
    gil = stocked().walk_in("Gil")
    since = checkpoint()
    gil.send(Server.guests.create_account("Gilbert", "gil@example.com", "a-password", none))
    code = mailed_code("gil", since)
    expect gil.send(
      Server.guests.create_account("Gilbert", "bo@example.com", "a-password", code)
    ) fails e and e.field == "code"
    expect gil.send(
      Server.guests.create_account("Gilbert", "gil@example.com", "short", code)
    ) fails e and e.field == "password"
    expect gil.send(Server.guests.create_account("Gilbert", "gil", "a-password", none)) fails e
      and e.code == "bad_email"
    signed_in("admin").send(Server.people.invite("Gil", "gil@example.com", :host))
    expect gil.send(
      Server.guests.create_account("Gilbert", "gil@example.com", "a-password", code)
    ) fails e and e.field == "email"
    expect gil.send(Server.guests.who()) is :guest(some(_))
  })
}

test "if a key is used while an account is being created, just one of them gets the seat" {
  set_time_limit(3m)
  play(() => {
    party = stocked()
    gil = party.walk_in("Gil")
    key = gil.send(Server.seat_keys.renew())
    calls = [
      gil.new_call(creating_account(gil)),
      anonymous().new_call(Server.seat_keys.use_key(key)),
    ]
    delay = each(0ms, 1ms, 20ms)
    replies = simulate(only: [], () => tasks.map_index(2, i => {
      if i == 1 { wait(delay) }
      calls[i].send()
    }))

    winners = replies.filter(reply => reply.status() == 200)
    expect winners.size == 1 and party.seated_names() == ["Gil"]
    expect as_user("winner").with_login(winners[0]).send(Server.evenings.mine()).size == 1
  })
}
