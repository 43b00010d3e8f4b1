// Building an evening's tree of countries, regions and villages.
import calls { Edit, Seen }
import codec
import sha256
import server/backend { Tx, User }
import ../share/direction { shown_name }
import ../share/names { PlaceName }
import ../share/scoring { Trail }
import ../share/tree { Place }
import ./access
import ./access { Viewer }
import ./facts
import ./state { SavedPlace, State }
import ../share/typed_text

pub fn all_of(db: State, viewer: Viewer) -> List<Place> {
  if not viewer.may_see_tree() { return [] }
  places = db.places.all()
    .under(viewer.evening_id)
    .to_list()
    .map(((key, saved)) => { Place { id: key.1, name: saved.name, trail: saved.trail } })

  places.sorted_by(place => typed_text.name_key(place.name))
}

pub fn saved(db: State, evening_id: Str, id: Str) -> SavedPlace {
  db.places.get((evening_id, id)) else fail calls.not_found("That place is no longer on the tree.")
}

// The store's ids show when they were made. A taster could then spot the village that the host had
// to add for a bottle, so a place's id is a hash of one.
pub fn new_id(edit tx: Tx) -> Text { codec.hex(sha256.sha256(tx.new_id())[..12]) }

export query list(user: User, db: State, evening_id: Text) -> List<Place> {
  claim succeeds == facts.attends(db, user.id, evening_id)

  // Tasters don't see the tree until the evening has begun.
  claim if succeeds and not result.is_empty() {
    facts.hosts(db, user.id, evening_id) or db.evenings.row(evening_id)?.phase != some(:preparing)
  }

  all_of(db, access.viewer(db, user, evening_id))
}

// Adds a country if there's no parent. Returns the new place's id.
export mutation add(
  user: User,
  edit db: State,
  edit tx: Tx,
  evening_id: Text,
  parent_id: Text?,
  name: PlaceName,
) -> Text {
  host = access.acting_host(db, user, evening_id)
  above: List<Text> = if parent_id is some(parent) {
    saved(db, evening_id, parent).trail
  } else {
    []
  }

  id = new_id(edit tx)
  trail = Trail.of(above + [id]) else fail calls.invalid("Nothing can go below a village.")
  check_name_is_free(db, host, Place { id, name, trail })
  db.places.insert((evening_id, id), SavedPlace { name, trail })
  id
}

export mutation rename(
  user: User,
  edit db: State,
  evening_id: Text,
  id: Text,
  name: Edit<PlaceName>,
) -> PlaceName {
  host = access.acting_host(db, user, evening_id)
  if host.evening.phase is not :preparing {
    fail calls.invalid("The tasting has begun, so places can't be renamed.")
  }

  var place = saved(db, evening_id, id)
  place.name = name.over(place.name)
  check_name_is_free(db, host, Place { id, name: place.name, trail: place.trail })
  db.places.put((evening_id, id), place)
  place.name
}

// A taster couldn't choose between two places side by side that have the same name.
fn check_name_is_free(db: State, host: Viewer, place: Place) {
  names.check_new_place_name(place.name)
  name_key = typed_text.name_key(place.name)
  for other in all_of(db, host) {
    is_beside = other.id != place.id and other.parent_id() == place.parent_id()
    if is_beside and typed_text.name_key(other.name) == name_key {
      fail calls.invalid("{shown_name(other.name)} is already there.")
    }
  }
}

// Removes a place and all that's below it. `seen` has those places as the host was shown them.
export mutation remove(
  user: User,
  edit db: State,
  evening_id: Text,
  id: Text,
  seen: Seen<List<Place>>,
) {
  host = access.acting_host(db, user, evening_id)
  if host.evening.phase is not :preparing {
    fail calls.invalid("The tasting has begun, so places can't be removed.")
  }

  _ = saved(db, evening_id, id)
  check_has_no_bottles(db, host, id)
  branch = tree.branch(all_of(db, host), id)
  seen.check_unchanged(branch)
  for place in branch {
    // This loop only removes places, and only this evening's.
    invariant every key: (Text, Text) {
      db.places.row(key) == old db.places.row(key)
        or (key.0 == evening_id and db.places.row(key) is none)
    }

    db.places.remove((evening_id, place.id))
  }
}

fn check_has_no_bottles(db: State, host: Viewer, place_id: Str) {
  for (_, number) in db.bottles.all().under(host.evening_id).keys() {
    if access.wine(db, host, number) is some(wine) and wine.origin.has(place_id) {
      fail calls.invalid("Bottle {number} comes from there. Change or remove that bottle first.")
    }
  }
}
