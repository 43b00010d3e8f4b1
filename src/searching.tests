// The host's search for a bottle's origin.
import calls { Edit }
import random
import test_tabs { BrowserTab, role }
import unicode
import server/scenarios
import ../share/tree { PlaceName }
import ./helpers/party { Party, on_classic_map, planned }
import ./helpers/spellings { Reading, any_reading }
import ./main { play }
import ./places

with scenarios, test_tabs

fn adding_a_bottle(party: Party) -> BrowserTab {
  tab = party.host.open_tab("/evenings/{party.id}")
  tab.click("Add a bottle")
  tab
}

fn correcting_a_bottle(party: Party) -> BrowserTab {
  tab = party.host.open_tab("/evenings/{party.id}")
  tab.click("More for bottle 1")
  tab.click("Correct the origin or label")
  tab
}

fn offered(tab: BrowserTab, typed: Str) -> List<Text> {
  tab.type("Comes from", typed)
  tab.texts(role(:option))
}

test "a place is found whatever spaces, hyphens and accents it's typed with" {
  play(() => {
    party = on_classic_map(["Chablis"])
    tab = if each(false, true) { correcting_a_bottle(party) } else { adding_a_bottle(party) }
    for (typed, village) in [
      ("Chablis ", "Burgundy › Chablis"),
      ("Chateauneuf du Pape", "Rhône › Châteauneuf-du-Pape"),
      ("saint emilion", "Bordeaux › Saint-Émilion"),
      ("Gevrey–Chambertin", "Burgundy › Gevrey-Chambertin"),
      ("chab", "Burgundy › Chablis"),
      ("burgundy › chab", "Burgundy › Chablis"),
    ] {
      expect offered(tab, typed) == ["France › {village}"]
    }

    expect offered(tab, "New  Zealand") == [
      "New Zealand",
      "New Zealand › Central Otago",
      "New Zealand › Central Otago › Bannockburn",
      "New Zealand › Central Otago › Gibbston",
      "New Zealand › Marlborough",
      "New Zealand › Marlborough › Awatere Valley",
      "New Zealand › Marlborough › Wairau Valley",
    ]
    expect offered(tab, "Atlantis").is_empty()
    expect tab.is_visible("No such place. Add it to the tree first.")
  })
}

test "Chateauneuf du Pape can't be added beside Châteauneuf-du-Pape, or given by a rename" {
  play(() => {
    party = on_classic_map(["Chablis"])
    for reply in [
      party.host.post_call(
        Server.places.add(party.id, party.place("Rhône"), "Chateauneuf du Pape")
      ),
      party.host.post_call(
        Server.places.rename(
          party.id,
          party.place("Cornas"),
          Edit.of("Cornas", "Chateauneuf du Pape"),
        )
      ),
    ] {
      expect reply.contains("Châteauneuf-du-Pape is already there.")
    }
  })
}

test "a place with a curly apostrophe is refused beside one with a straight one, and finds it" {
  play(() => {
    party = on_classic_map(["Chablis"])
    party.add_place(party.place("France"), "Côte d'Or")
    expect party.host.send(Server.places.add(party.id, party.place("France"), "Côte d’Or")) fails e
      and e.message == "Côte d'Or is already there."
    expect offered(adding_a_bottle(party), "cote d’or") == ["France › Côte d'Or"]
  })
}

test "a Greek name is found without its accent, so that nobody is told to add it again" {
  play(() => {
    party = on_classic_map(["Chablis"])
    party.add_place(none, "Ελλάδα")
    expect offered(adding_a_bottle(party), "ελλαδα") == ["Ελλάδα"]
  })
}

test "just the places that read the same are refused, and the spelling that's refused finds them" {
  set_time_limit(3m)
  play(() => {
    var rng = random.new(1), added = Map<Reading, Text>(), refused = List<(Text, Text)>()
    party = planned()
    readings = List.filled_by(25, _ => any_reading(edit rng))
    for reading in readings + readings + readings {
      name = PlaceName.of(reading.spell(edit rng)) else panic("it's short")
      reply = party.host.post_call(Server.places.add(party.id, none, name))
      expect reply.contains("is already there.") == added.has(reading)
      if added.get(reading) is some(id) {
        refused.push((name, id))
      } else {
        added[reading] = party.place(name)
      }
    }

    tab = adding_a_bottle(party)
    all = party.places()
    for (typed, id) in refused {
      label = tree.describe(all, [id])
      expect offered(tab, typed).any(option => unicode.words(option) == unicode.words(label))
    }
  })
}
