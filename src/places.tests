import test_tabs { css, role }
import server/scenarios
import ./helpers/party { Party, planned, stocked }
import ./main { play }

with scenarios

fn outline(party: Party) -> List<Text> {
  all = party.places()
  all.map(place => tree.describe(all, place.trail))
}

test "the host builds a tree, renames a place and removes a branch" with test_tabs {
  play(() => {
    party = planned()
    tab = party.host.open_tab("/evenings/{party.id}/tree")
    for (level, name) in [("country", "France"), ("region", "Loire"), ("region", "Burgandy")] {
      tab.type("New {level}", name)
      tab.click("Add {level}")
    }

    tab.click(role(:treeitem, "France 2 regions"))
    tab.click(role(:treeitem, "Burgandy"))
    tab.type("New village", "Chablis")
    tab.click("Add village")
    tab.type("Name", "Burgundy")
    tab.click("Rename")
    expect tab.texts(css("h2")) == ["1 country, 2 regions, 1 village", "France › Burgundy"]
    expect outline(party).has("France › Burgundy › Chablis")

    tab.click("Remove Burgundy")
    expect tab.is_visible("That also removes the 1 place in it.")
    tab.click("Remove")
    expect outline(party) == ["France", "France › Loire"]
  })
}

test "nothing goes below a village" {
  play(() => {
    party = planned()
    party.plant()
    expect party.host.send(Server.places.add(party.id, party.place("Chablis"), "Les Clos")) fails e
      and e.message == "Nothing can go below a village."
  })
}

test "a screen that's behind can't remove a branch that has grown, or add to one that has gone" {
  play(() => {
    party = planned()
    party.plant()
    (loire, stale) = (party.place("Loire"), party.removal("Loire"))
    _ = party.host.send(Server.places.add(party.id, loire, "Vouvray"))
    expect party.host.send(stale) fails e and e.code == "changed_elsewhere"
    party.host.send(party.removal("Loire"))
    expect party.host.send(Server.places.add(party.id, loire, "Chinon")) fails e
      and e.message == "That place is no longer on the tree."
  })
}

test "a taster can't change the tree" {
  play(() => {
    party = planned()
    party.plant()
    ann = party.seat("ann")
    renaming = Server.places.rename(party.id, party.place("Italy"), Edit.of("Italy", "Spain"))
    expect ann.send(Server.places.add(party.id, none, "Spain")) fails e and e.kind is :forbidden
    expect ann.send(renaming) fails e and e.kind is :forbidden
    expect ann.send(party.removal("Italy")) fails e and e.kind is :forbidden
  })
}

test "the places' ids don't show the order that they were added in" {
  play(() => {
    party = planned()
    party.plant()
    ids = [
      "France", "Italy", "Burgundy", "Chablis", "Meursault", "Loire", "Sancerre", "Piedmont",
      "Barolo",
    ].map(name => party.place(name))
    expect ids != ids.sorted()
  })
}

test "a rename can't turn a sealed guess or a revealed origin into another place" {
  play(() => {
    party = stocked()
    ann = party.seat("ann")
    party.pour(1)
    ann.send(party.guess(1, "Chablis"))
    is_revealed = each(false, true)
    if is_revealed { party.unveil(1) }
    renaming = Server.places.rename(party.id, party.place("Chablis"), Edit.of("Chablis", "Volnay"))
    reply = party.host.post_call(renaming)
    shown = party.bottle(ann, 1)
    expect shown.my_guess?.place == "France › Burgundy › Chablis"
    if is_revealed { expect shown.wine?.origin == "France › Burgundy › Chablis" }
    expect reply.contains("The tasting has begun, so places can't be renamed.")
  })
}

test "once the tasting has begun, the tree's screen only offers to add places" with test_tabs {
  play(() => {
    party = stocked()
    has_begun = each(false, true)
    if has_begun { party.pour(1) }
    tab = party.host.open_tab("/evenings/{party.id}/tree")
    tab.click(role(:treeitem, "Italy 1 region"))
    expect tab.is_visible("Add region")
    expect tab.is_visible("Rename") != has_begun and tab.is_visible("Remove Italy") != has_begun
  })
}
