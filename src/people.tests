import test_tabs { open_tab }
import server/scenarios { anonymous, checkpoint }
import ./account
import ./helpers/accounts { host_named, id_of, invited, mailed_code, signed_in }
import ./helpers/party { stocked }
import ./main { play }
import ./people
import ./reset
import ./seats

test "an admin invites someone as a host, demotes them, and disables them"
    with scenarios, test_tabs {
  play(() => {
    (office, since) = (signed_in("admin").open_tab("/account"), checkpoint())
    office.click("People")
    office.type("Their name", "ann")
    office.type("Their email", "ann@example.com")
    office.type("Their role", "host")
    office.click("Invite")
    anonymous().send(Server.reset.set_password(mailed_code("ann", since), "a-password"))

    ann = signed_in("ann")
    expect ann.send(Server.people.list()).size == 2
    office.click("Make ann@example.com taster")
    expect ann.send(Server.people.list()) fails e and e.kind is :forbidden
    office.click("Disable ann@example.com")
    expect ann.send(Server.people.list()) fails e and e.kind is :signed_out
  })
}

test "staff can't give a role, or change their equals or an admin" with scenarios {
  play(() => {
    ((ann, _), _) = (invited("ann", :host), invited("bo", :host))
    inviting = Server.people.invite("cy", "cy@example.com", :host)
    expect ann.send(inviting) fails e and e.kind is :forbidden
    for person in ann.send(Server.people.list()) {
      expect ann.send(Server.people.set_disabled(person.id, true)) fails e and e.kind is :forbidden
    }
  })
}

test "an admin can disable another, even the first, but not themselves" with scenarios {
  play(() => {
    ((ann, ann_id), first) = (invited("ann", :admin), signed_in("admin"))
    ann.send(Server.people.set_disabled(id_of(ann, "admin"), true))
    expect first.send(Server.people.list()) fails e and e.kind is :signed_out
    expect ann.send(Server.people.set_disabled(ann_id, true)) fails e and e.kind is :forbidden
  })
}

test "a host can't lock a rival out, or let someone back whom an admin has disabled"
    with scenarios, test_tabs {
  play(() => {
    (party, hugo, admin) = (stocked(), host_named("hugo"), signed_in("admin"))
    ann = party.seat("ann")
    _ = hugo.send(Server.seats.join(party.code()))
    party.pour(2)
    ann_id = id_of(admin, "ann")
    expect hugo.send(Server.people.set_disabled(ann_id, true)) fails e and e.kind is :forbidden
    ann.send(party.guess(2, "Barolo"))
    office = hugo.open_tab("/people")
    expect office.is_visible("Invite") and not office.screen().contains("Disable")

    admin.send(Server.people.set_disabled(ann_id, true))
    expect ann.send(Server.account.my_name()) fails e and e.kind is :signed_out
    expect hugo.send(Server.people.set_disabled(ann_id, false)) fails e and e.kind is :forbidden
    office.reload()
    expect office.is_visible("taster, disabled") and not office.screen().contains("Enable")
    admin.open_tab("/people").click("Enable ann@example.com")
    expect party.bottle(signed_in("ann"), 2).my_guess is not none
  })
}

test "a host withdraws an invitation, unless that would free an address that an admin has disabled"
    with scenarios, test_tabs {
  play(() => {
    (hugo, admin) = (host_named("hugo"), signed_in("admin"))
    for name in ["cy", "di"] {
      hugo.send(Server.people.invite(name, "{name}@example.com", :taster))
    }

    di_id = id_of(admin, "di")
    admin.send(Server.people.set_disabled(di_id, true))
    expect hugo.send(Server.people.withdraw(di_id)) fails e and e.kind is :forbidden
    office = hugo.open_tab("/people")
    expect not office.is_visible("Delete di@example.com")
    office.click("Delete cy@example.com")
    admin.send(Server.people.withdraw(di_id))
    expect admin.send(Server.people.list()).map(it => it.name).sorted() == ["Admin", "hugo"]
  })
}
