// The host's search for a bottle's origin.
import test_tabs
import server/scenarios
import ./helpers/origin_search { adding_a_bottle, correcting_a_bottle, offered }
import ./helpers/party { on_classic_map }
import ./main { play }

with scenarios, test_tabs

test "a place is found whatever spaces, hyphens and accents it's typed with" {
  play(() => {
    party = on_classic_map(["Chablis"])
    tab = if each(false, true) { correcting_a_bottle(party) } else { adding_a_bottle(party) }
    for (typed, village) in [
      ("Chablis ", "Burgundy › Chablis"),
      ("Chateauneuf du Pape", "Rhône › Châteauneuf-du-Pape"),
      ("saint emilion", "Bordeaux › Saint-Émilion"),
      ("Gevrey–Chambertin", "Burgundy › Gevrey-Chambertin"),
      ("chab", "Burgundy › Chablis"),
      ("burgundy › chab", "Burgundy › Chablis"),
    ] {
      expect offered(tab, typed) == ["France › {village}"]
    }

    expect offered(tab, "New  Zealand") == [
      "New Zealand",
      "New Zealand › Central Otago",
      "New Zealand › Central Otago › Bannockburn",
      "New Zealand › Central Otago › Gibbston",
      "New Zealand › Marlborough",
      "New Zealand › Marlborough › Awatere Valley",
      "New Zealand › Marlborough › Wairau Valley",
    ]
    expect offered(tab, "Atlantis").is_empty()
    expect tab.is_visible("No such place. Add it to the tree first.")
  })
}

test "a Greek name is found without its accent, so that nobody is told to add it again" {
  play(() => {
    party = on_classic_map(["Chablis"])
    party.add_place(none, "Ελλάδα")
    expect offered(adding_a_bottle(party), "ελλαδα") == ["Ελλάδα"]
  })
}

test "a Hebrew name is found without its vowel marks" {
  play(() => {
    party = on_classic_map(["Chablis", "Spain"])
    pointed = "יִשְׂרָאֵל"
    party.add_place(none, pointed)
    expect offered(adding_a_bottle(party), "ישראל") == ["\u{2068}{pointed}\u{2069}"]
  })
}
