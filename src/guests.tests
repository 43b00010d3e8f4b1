import calls { Edit, Seen }
import tasks
import server/scenarios
import ./account
import ./evenings
import ./helpers/accounts { signed_in }
import ./helpers/party { details, hugos_evening, planned, planned_by, stocked }
import ./main { play }
import ./people
import ./seats
import ./standings

with scenarios

test "a guest plays and scores like any taster" {
  play(() => {
    party = stocked()
    (gil, ann) = (party.walk_in("gil"), party.seat("ann"))
    _ = gil.send(party.renaming(gil, "Gil"))
    party.pour(1)
    gil.send(party.guess(1, "Meursault"))
    expect party.bottle(gil, 1).my_guess?.place == "France › Burgundy › Meursault"
    expect party.bottle(ann, 1).my_guess is none
    party.unveil(1)
    party.finish()
    expect party.totals() == [("Gil", 6), ("ann", 0)] and party.bottle(gil, 1).my_points == 6
    rows = gil.send(Server.standings.table_for(party.id)).rows
    expect rows.map(row => row.taster.is_me) == [true, false]
    expect gil.send(Server.evenings.mine()).map(it => it.seat_name) == [some("Gil")]
  })
}

test "a guest has one evening, no role, and no place among the people" {
  play(() => {
    (party, other, admin) = (planned(), hugos_evening(), signed_in("admin"))
    gil = party.walk_in("Gil")
    expect gil.send(Server.guests.take_seat(party.code(), "Gus")) == party.id
    expect gil.send(Server.guests.take_seat(other.code(), "Gil")) fails e
      and e.message.ends_with("create an account or sign out.")
    expect gil.send(Server.seats.join(other.code(), "Gil")) fails e and e.kind is :forbidden
    expect party.seated_names() == ["Gil"] and other.seated_names().is_empty()
    expect gil.send(Server.evenings.summary(other.id)) fails e and e.kind is :not_found

    expect planned_by(gil, details("Mine")) fails e and e.kind is :forbidden
    expect gil.send(Server.people.list()) fails e and e.kind is :forbidden
    expect admin.send(Server.people.list()).map(it => it.name) == ["Admin", "hana", "hugo"]
    taster_id = party.taster_id("Gil")
    user_id = taster_id.strip_prefix("guest-") else panic("it's made from his first user id")
    for id in [taster_id, Text(user_id)] {
      for call in [
        Server.people.set_role(id, :host),
        Server.people.set_disabled(id, true),
        Server.people.withdraw(id),
      ] {
        expect admin.send(call) fails e and e.kind is :not_found
      }
    }

    // Neither of these is a way to an account.
    expect gil.send(Server.account.rename(Edit.of("Gil", "Gil"))) fails e and e.kind is :not_found
    expect gil.send(Server.account.change_password("", "a-password")) fails _
  })
}

test "only a guest is told of a seat by the query that's open to visitors, and only of their own" {
  play(() => {
    party = stocked()
    (gil, ivy) = (party.walk_in("Gil"), party.walk_in("Ivy"))
    expect [gil, ivy].map(it => it.send(Server.guests.own_seat())?.name)
      == [some("Gil"), some("Ivy")]
    for other in [scenarios.anonymous(), party.seat("Ann"), party.host, party.arrive("Ned")] {
      expect other.send(Server.guests.own_seat()) is none
    }
  })
}

test "the rules for a seat are applied again when it's taken, and a refusal reserves no name" {
  play(() => {
    party = stocked()
    (first, second, third) = (party.arrive("Gil"), party.arrive("Gil"), party.arrive("Ivy"))
    expect second.send(Server.guests.take_seat(party.code(), "Gil")) == party.id
    expect first.send(Server.guests.take_seat(party.code(), "GIL")) fails e
      and e.code == "name_taken"
    expect first.send(Server.guests.take_seat(party.code(), none)) fails e
      and e.message == "Enter your name."
    party.close_door()
    expect third.send(Server.guests.take_seat(party.code(), "Ivy")) fails e and e.kind is :forbidden
    expect third.send(Server.evenings.summary(party.id)) fails e and e.kind is :not_found
    party.open_door()
    expect first.send(Server.guests.take_seat(party.code(), "Ivy")) == party.id
    expect party.seated_names() == ["Gil", "Ivy"]
  })
}

test "a removed guest stays out, and one whose evening is deleted is free to go to another" {
  play(() => {
    (party, other) = (planned(), hugos_evening())
    gil = party.walk_in("Gil")
    party.remove_taster("Gil")
    expect gil.send(Server.evenings.mine()).is_empty()
    expect gil.send(Server.guests.take_seat(party.code(), "Gus")) fails e
      and e.message.contains("removed you")
    expect gil.send(Server.guests.take_seat(other.code(), "Gil")) fails e and e.kind is :forbidden
    party.host.send(Server.evenings.delete(party.id, Seen.of(details("Harvest"))))
    expect gil.send(Server.guests.take_seat(other.code(), "Gil")) == other.id
  })
}

test "a guest who tries two evenings at once gets one seat" {
  set_time_limit(3m)
  play(() => {
    parties = [planned(), hugos_evening()]
    (gil, codes) = (parties[0].arrive("Gil"), parties.map(party => party.code()))
    replies = simulate(only: [], () => {
      tasks.map_index(4, i => gil.post_call(Server.guests.take_seat(codes[i % 2], "Gil")))
    })

    expect replies.map(reply => reply.status()).sorted() == [200, 200, 403, 403]
    expect parties.flat_map(party => party.seated_names()) == ["Gil"]
  })
}
