import test_tabs { css }
import server/scenarios { becomes_true }
import ./helpers/party { on_classic_map, stocked }
import ./main { play }
import ./places

with scenarios

test "the host pours two bottles and sets one aside, and a taster's screen follows" with test_tabs {
  play(() => {
    party = stocked()
    ann = party.seat("ann").open_tab("/evenings/{party.id}")
    tab = party.host.open_tab("/evenings/{party.id}")
    tab.click("Pour bottle 1")
    tab.click("Pour it")
    tab.click("Pour bottle 3")
    tab.click("More for bottle 1")
    tab.click("Set it aside")
    tab.click("Set aside")
    stages: List<Text> = ["Set aside", "To come", "In the glass"]
    expect becomes_true(5s, () => ann.texts(css(".flight .badge")) == stages)
    expect ann.count(css(".origin")) == 0 and not ann.is_visible("Pour bottle 2")
  })
}

test "the pages say when a bottle is set aside or yet to come, and when a guest is removed"
    with test_tabs {
  play(() => {
    party = on_classic_map(["Chablis", "Spain"])
    (ann, gil) = (party.seat("Ann"), party.walk_in("Gil"))
    party.pour(1)
    party.set_aside(1)
    party.remove_taster("Gil")
    tab = ann.open_tab("/evenings/{party.id}/bottles/1")
    expect tab.is_visible("Bottle 1 has been set aside, so nobody scores for it.")
    tab.visit("/evenings/{party.id}/bottles/2")
    expect tab.is_visible("Bottle 2 hasn't been poured yet.")

    front = gil.open_tab("/")
    expect front.is_visible("The host has removed you from your evening.")
    expect front.count(css(".evenings li")) == 0 and not front.screen().contains("Harvest")
  })
}

test "tasters see the tree once the first bottle is poured, and no place is removed after that" {
  play(() => {
    party = stocked()
    ann = party.seat("ann")
    expect ann.send(Server.places.list(party.id)).is_empty()
    party.pour(1)
    expect ann.send(Server.places.list(party.id)) == party.places()
    expect party.host.send(party.removal("Meursault")) fails e
      and e.message == "The tasting has begun, so places can't be removed."
    _ = party.host.send(Server.places.add(party.id, none, "Spain"))
  })
}

test "a bottle is poured once, and then can't be removed" {
  play(() => {
    party = stocked()
    (host, seen) = (copy party.host, party.seen(1))
    expect host.send(Server.serving.set_aside(party.id, seen)) fails e
      and e.message == "Bottle 1 hasn't been poured yet."
    party.pour(1)
    expect party.pour(1) fails e and e.message == "Bottle 1 has already been poured."
    expect host.send(Server.cellar.remove(party.id, seen)) fails e
      and e.message == "Bottle 1 has been poured, so it can't be removed."
    host.send(Server.serving.set_aside(party.id, seen))
    expect party.pour(1) fails e and e.message == "Bottle 1 has been set aside."
    expect host.send(party.correction(1, "Loire")) fails e
      and e.message == "Bottle 1 has been set aside, so it can't be changed."
  })
}

test "a taster can't pour a bottle or set one aside" {
  play(() => {
    party = stocked()
    ann = party.seat("ann")
    party.pour(1)
    expect ann.send(Server.serving.pour(party.id, party.seen(2))) fails e and e.kind is :forbidden
    expect ann.send(Server.serving.set_aside(party.id, party.seen(1))) fails e
      and e.kind is :forbidden
  })
}
