// No two places side by side are given names that read the same.
import calls { Edit }
import random
import test_tabs
import unicode
import server/scenarios
import ../share/names { PlaceName }
import ../share/tree
import ./helpers/origin_search { adding_a_bottle, offered }
import ./helpers/party { on_classic_map, planned }
import ./helpers/spellings { Reading, any_reading, look_alikes }
import ./main { play }
import ./places

with scenarios

test "places side by side have different names" {
  play(() => {
    party = planned()
    party.plant()
    (host, burgundy) = (copy party.host, party.place("Burgundy"))
    expect host.send(Server.places.add(party.id, burgundy, " chablis")) fails e
      and e.message == "Chablis is already there."
    expect host.send(Server.places.rename(party.id, burgundy, Edit.of("Burgundy", "LOIRE"))) fails e
      and e.message == "Loire is already there."
    _ = host.send(Server.places.add(party.id, party.place("Italy"), "Loire"))
  })
}

test "a second space doesn't make a different name" {
  play(() => {
    party = planned()
    _ = party.host.send(Server.places.add(party.id, none, "New Zealand"))
    expect party.host.send(Server.places.add(party.id, none, "New  Zealand")) fails e
      and e.message == "New Zealand is already there."
  })
}

test "no name that reads the same as its neighbor's can be added, or given by a rename" {
  play(() => {
    party = planned()
    _ = party.host.send(Server.places.add(party.id, none, "New Zealand"))
    other = party.host.send(Server.places.add(party.id, none, "Newzealand"))
    for text in look_alikes("New", "Zealand") {
      name = PlaceName.of(text) else panic("it's short")
      for reply in [
        party.host.post_call(Server.places.add(party.id, none, name)),
        party.host.post_call(Server.places.rename(party.id, other, Edit.of("Newzealand", name))),
      ] {
        expect reply.contains("New Zealand is already there.")
      }
    }
  })
}

test "Rhone can't be added beside Rhône" {
  play(() => {
    party = on_classic_map([])
    expect party.host.send(Server.places.add(party.id, party.place("France"), "Rhone")) fails e
      and e.message == "Rhône is already there."
  })
}

test "Chateauneuf du Pape can't be added beside Châteauneuf-du-Pape, or given by a rename" {
  play(() => {
    party = on_classic_map(["Chablis"])
    for reply in [
      party.host.post_call(
        Server.places.add(party.id, party.place("Rhône"), "Chateauneuf du Pape")
      ),
      party.host.post_call(
        Server.places.rename(
          party.id,
          party.place("Cornas"),
          Edit.of("Cornas", "Chateauneuf du Pape"),
        )
      ),
    ] {
      expect reply.contains("Châteauneuf-du-Pape is already there.")
    }
  })
}

// ## The search finds the place that's already there

test "a place with a curly apostrophe is refused beside one with a straight one, and finds it"
    with test_tabs {
  play(() => {
    party = on_classic_map(["Chablis"])
    party.add_place(party.place("France"), "Côte d'Or")
    expect party.host.send(Server.places.add(party.id, party.place("France"), "Côte d’Or")) fails e
      and e.message == "Côte d'Or is already there."
    expect offered(adding_a_bottle(party), "cote d’or") == ["France › Côte d'Or"]
  })
}

test "just the places that read the same are refused, and the spelling that's refused finds them"
    with test_tabs {
  set_time_limit(3m)
  play(() => {
    var rng = random.new(1), added = Map<Reading, Text>(), refused = List<(Text, Text)>()
    party = planned()
    readings = List.filled_by(25, _ => any_reading(edit rng))
    for reading in readings + readings + readings {
      name = PlaceName.of(reading.spell(edit rng)) else panic("it's short")
      reply = party.host.post_call(Server.places.add(party.id, none, name))
      expect reply.contains("is already there.") == added.has(reading)
      if added.get(reading) is some(id) {
        refused.push((name, id))
      } else {
        added[reading] = party.place(name)
      }
    }

    tab = adding_a_bottle(party)
    all = party.places()
    for (typed, id) in refused {
      label = tree.describe(all, [id])
      expect offered(tab, typed).any(option => unicode.words(option) == unicode.words(label))
    }
  })
}
