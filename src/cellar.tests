import test_tabs { css, role }
import server/scenarios
import ./flight
import ./helpers/party { planned, stocked }
import ./main { play }

with scenarios

test "the host records bottles, corrects one and removes another" with test_tabs {
  play(() => {
    party = planned()
    party.plant()
    tab = party.host.open_tab("/evenings/{party.id}")
    for (search, origin) in [
      ("chab", "France › Burgundy › Chablis"),
      ("pied", "Italy › Piedmont"),
    ] {
      tab.click("Add a bottle")
      tab.type("Comes from", search)
      tab.click(role(:option, origin))
      tab.click("Add the bottle")
    }

    expect tab.texts(css(".flight h2")) == ["Bottle 1", "Bottle 2"]
    expect tab.texts(css(".origin")) == ["France › Burgundy › Chablis", "Italy › Piedmont"]

    tab.click("More for bottle 2")
    tab.click("Correct the origin or label")
    tab.type("Comes from", "barolo")
    tab.press("enter")
    tab.type("Label, to show at the reveal (optional)", "Vajra 2019")
    tab.click("Save")
    tab.click("More for bottle 1")
    tab.click("Remove the bottle")
    tab.click("Remove")
    expect tab.texts(css(".origin")) == ["Italy › Piedmont › Barolo"]
      and tab.is_visible("Vajra 2019")
  })
}

test "a bottle needs a number of its own, and a place on the tree" {
  play(() => {
    party = stocked()
    (host, contents) = (copy party.host, party.contents("Loire"))
    expect host.send(Server.cellar.add(party.id, 1, contents)) fails e
      and e.message == "There's already a bottle 1."
    for place_id in [none, some(Text("atlantis"))] {
      expect host.send(Server.cellar.add(party.id, 9, Contents { place_id, label: "" })) fails _
    }

    expect host.send(Server.flight.list(party.id)).map(it => it.number) == [1, 2, 3]
  })
}

test "a place stays on the tree while a bottle comes from it" {
  play(() => {
    party = stocked()
    expect party.host.send(party.removal("Italy")) fails e
      and e.message == "Bottle 2 comes from there. Change or remove that bottle first."
    party.host.send(Server.cellar.remove(party.id, party.seen(2)))
    party.host.send(party.removal("Italy"))
  })
}

test "a bottle that has been corrected isn't removed from a screen that's behind" {
  play(() => {
    party = stocked()
    stale = party.seen(1)
    _ = party.host.send(party.correction(1, "Meursault"))
    expect party.host.send(Server.cellar.remove(party.id, stale)) fails e
      and e.code == "changed_elsewhere"
  })
}

test "a taster sees only the bottles' numbers, and can't change them" {
  play(() => {
    party = stocked()
    ann = party.seat("ann")
    expect ann.send(Server.flight.list(party.id)).map(it => it.wine) == [none, none, none]
    expect ann.send(Server.cellar.add(party.id, 9, party.contents("Loire"))) fails e
      and e.kind is :forbidden
    expect ann.send(party.correction(1, "Loire")) fails e and e.kind is :forbidden
    expect ann.send(Server.cellar.remove(party.id, party.seen(1))) fails e and e.kind is :forbidden
  })
}
