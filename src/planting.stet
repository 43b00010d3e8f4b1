// Filling an empty tree all at once, from the classic map or from another evening.
import calls
import server/backend { Tx, User }
import ../share/tree { Place }
import ./access
import ./classic_map
import ./places
import ./state { SavedPlace, State }

export mutation use_classic_map(user: User, edit db: State, edit tx: Tx, evening_id: Text) {
  _ = access.acting_host(db, user, evening_id)
  plant(edit db, evening_id, classic_places(edit tx))
}

fn classic_places(edit tx: Tx) -> List<Place> {
  var all = List<Place>()
  for country in classic_map.countries {
    country_id = places.new_id(edit tx)
    all.push(Place { id: country_id, name: country.name, trail: [country_id] })
    for region in country.regions {
      region_id = places.new_id(edit tx)
      all.push(Place { id: region_id, name: region.name, trail: [country_id, region_id] })
      for name in region.villages {
        id = places.new_id(edit tx)
        all.push(Place { id, name, trail: [country_id, region_id, id] })
      }
    }
  }

  all
}

// Copies the tree of another of the host's own evenings. A place's id only has to be unique within
// its evening, so the copies keep theirs.
export mutation copy_tree(user: User, edit db: State, evening_id: Text, source_id: Text) {
  _ = access.acting_host(db, user, evening_id)
  originals = places.all_of(db, access.host(db, user, source_id))
  if originals.is_empty() { fail calls.invalid("That evening's tree is empty too.") }
  plant(edit db, evening_id, originals)
}

fn plant(edit db: State, evening_id: Text, all: [Place]) {
  if db.places.count_under(evening_id) > 0 {
    fail calls.invalid("This evening's tree already has places on it.")
  }

  for place in all {
    // This loop only adds places, and only to this evening.
    invariant every key: (Text, Text) {
      db.places.row(key) == old db.places.row(key)
        or (key.0 == evening_id and old db.places.row(key) is none)
    }

    db.places.insert((evening_id, place.id), SavedPlace { name: place.name, trail: place.trail })
  }
}
