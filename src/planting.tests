import test_tabs { css }
import server/scenarios
import ../share/tree
import ./helpers/accounts { host_named }
import ./helpers/party { details, on_classic_map, planned, planned_by }
import ./main { play }
import ./seats

with scenarios

test "the host starts from the classic map, but only once" with test_tabs {
  play(() => {
    party = planned()
    tab = party.host.open_tab("/evenings/{party.id}/tree")
    tab.click("Use the classic map")
    expect tab.texts(css("h2")) == ["8 countries, 24 regions, 69 villages"]

    all = party.places()
    expect all.any(place => tree.describe(all, place.trail) == "Italy › Piedmont › Barolo")
    expect party.host.send(Server.planting.use_classic_map(party.id)) fails e
      and e.message == "This evening's tree already has places on it."
  })
}

test "a copy of an earlier evening's tree can be changed by itself" with test_tabs {
  play(() => {
    first = planned()
    first.plant()
    second = planned_by(first.host, details("Encore"))
    tab = second.host.open_tab("/evenings/{second.id}/tree")
    tab.click("Copy its tree")
    expect second.places() == first.places()
    second.host.send(second.removal("Italy"))
    expect (first.places().size, second.places().size) == (9, 6)
  })
}

test "an empty tree isn't copied" {
  play(() => {
    hana = on_classic_map(["Chablis", "Spain"]).host
    (first, second) = (planned_by(hana, details("Encore")), planned_by(hana, details("Finale")))
    expect hana.send(Server.planting.copy_tree(second.id, first.id)) fails e
      and e.message == "That evening's tree is empty too."
  })
}

test "nobody copies a tree from someone else's evening, or plants one in it" {
  play(() => {
    (party, hugo) = (planned(), host_named("hugo"))
    own_id = planned_by(hugo, details("Hugo's")).id
    _ = hugo.send(Server.seats.join(party.code()))
    for call in [
      Server.planting.copy_tree(own_id, party.id),
      Server.planting.copy_tree(party.id, own_id),
      Server.planting.use_classic_map(party.id),
    ] {
      expect hugo.send(call) fails e and e.kind is :forbidden
    }
  })
}
