// What's still to play for. A bottle's own top score would tell the tasters how far down the tree its
// origin is, so this looks inside none of them. It counts each as the most that it could be worth.
import ../share/scoring
import ./access { Viewer }
import ./state { State }

// This is none unless the evening is under way. Before that, the tree is a secret too.
pub fn points(db: State, viewer: Viewer) -> Int? {
  if viewer.evening.phase is not :tasting { return none }
  most = most_for_a_bottle(db, viewer.evening_id)
  db.bottles.keys_in(:under(viewer.evening_id))
    .sum(key => if db.bottles.get(key)?.stage is some(:waiting | :poured) { most } else { 0 })
}

// The top score of the tree's deepest place.
fn most_for_a_bottle(db: State, evening_id: Str) -> Int {
  db.places.keys_in(:under(evening_id))
    .filter_map(key => db.places.get(key).map(place => scoring.top_score(place.trail)))
    .max() else 0
}
