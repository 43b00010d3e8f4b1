// What holds for the names of people and of places alike.
import calls { Edit }
import test_tabs { css, role }
import server/scenarios { anonymous }
import ../share/names { PlaceName, UserName }
import ./account
import ./guests
import ./helpers/accounts { named }
import ./helpers/party { on_classic_map, planned }
import ./main { play }
import ./people
import ./places
import ./seats

with scenarios

test "a name that counts as nothing but spaces is refused wherever a name is given" {
  play(() => {
    party = on_classic_map(["Chablis"])
    (ann, gil, ned) = (party.seat("Ann"), party.walk_in("Gil"), party.arrive("Ned"))
    (bo, host, spain) = (named("bo", "Bo"), copy party.host, party.place("Spain"))
    for blank in ["\u{2800}", " \u{2800}\u{200b}", "\u{202e}", "\u{3164}", "–"] {
      name = UserName.of(blank) else panic("an earlier release could have saved it")
      place = PlaceName.of(blank) else panic("an earlier release could have saved it")
      for reply in [
        anonymous().post_call(Server.guests.walk_in(party.code(), name)),
        ned.post_call(Server.guests.take_seat(party.code(), name)),
        bo.post_call(Server.seats.join(party.code(), name)),
        ann.post_call(party.renaming(ann, name)),
        ann.post_call(Server.account.rename(Edit.of("Ann", name))),
        anonymous().post_call(Server.account.join(name, "cy@example.com", "a-password", none)),
        gil.post_call(Server.guests.create_account(name, "gil@example.com", "a-password", none)),
        host.post_call(Server.people.invite(name, "di@example.com", :taster)),
        host.post_call(Server.places.add(party.id, none, place)),
        host.post_call(Server.places.rename(party.id, spain, Edit.of("Spain", place))),
      ] {
        expect reply.contains("Enter a name of up to")
      }
    }
  })
}

test "Österreich is listed between New Zealand and Spain" with test_tabs {
  play(() => {
    party = on_classic_map(["Chablis"])
    party.add_place(none, "Österreich")
    party.pour(1)
    tab = party.seat("ann").open_tab("/evenings/{party.id}/bottles/1")
    expect tab.texts(css(".step label"))[5..]
      == ["New Zealand", "Österreich", "Spain", "United States"]
  })
}

test "every list of places or tasters puts an accented name where its plain one would be"
    with test_tabs {
  play(() => {
    party = planned()
    names: List<Text> = ["Ábel", "Adam", "Émile", "Eva", "Łucja", "Luis", "Øyvind", "Zoë"]
    for i, name in reverse names {
      party.add_place(none, name)
      _ = named("taster{i}", name).send(Server.seats.join(party.code()))
    }

    tab = party.host.open_tab("/evenings/{party.id}")
    tab.click("Add a bottle")
    tab.press_in("Comes from", "arrowdown")
    expect tab.texts(role(:option)) == names
    tab.visit("/evenings/{party.id}/tree")
    expect tab.texts(role(:treeitem)) == names
    tab.visit("/evenings/{party.id}/tasters")
    expect tab.texts(css(".taster")) == names

    party.add_bottle(1, "Eva")
    party.pour(1)
    party.unveil(1)
    tab.visit("/evenings/{party.id}/standings")
    expect tab.texts(css(".taster")) == names
    tab.click("Taster")
    expect tab.texts(css(".taster")) == names
  })
}
