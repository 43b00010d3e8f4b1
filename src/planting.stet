// Filling an empty tree all at once, from the classic map or from another evening.
import calls
import server/backend { Tx, User }
import ./access
import ./classic_map
import ./places
import ./state { SavedPlace, State }

export mutation use_classic_map(user: User, edit db: State, edit tx: Tx, evening_id: Text) {
  _ = access.acting_host(db, user, evening_id)
  check_is_bare(db, evening_id)
  for country in classic_map.countries {
    country_id = places.new_id(edit tx)
    plant(edit db, evening_id, SavedPlace { name: country.name, trail: [country_id] })
    for region in country.regions {
      region_id = places.new_id(edit tx)
      plant(edit db, evening_id, SavedPlace { name: region.name, trail: [country_id, region_id] })
      for name in region.villages {
        plant(edit db, evening_id, SavedPlace {
          name,
          trail: [country_id, region_id, places.new_id(edit tx)],
        })
      }
    }
  }
}

// Copies the tree of another of the host's own evenings. A place's id only has to be unique within
// its evening, so the copies keep theirs.
export mutation copy_tree(user: User, edit db: State, evening_id: Text, source_id: Text) {
  _ = access.acting_host(db, user, evening_id)
  _ = access.host(db, user, source_id)
  check_is_bare(db, evening_id)
  originals = db.places.all().under(source_id).values()
  if originals.is_empty() { fail calls.invalid("That evening's tree is empty too.") }
  for place in originals { plant(edit db, evening_id, place) }
}

fn check_is_bare(db: State, evening_id: Str) {
  if db.places.count_under(evening_id) > 0 {
    fail calls.invalid("This evening's tree already has places on it.")
  }
}

fn plant(edit db: State, evening_id: Str, place: SavedPlace) {
  db.places.insert((evening_id, place.trail[place.trail.size - 1]), place)
}
