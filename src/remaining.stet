// What's still to play for. A bottle's own top score would tell the tasters how far down the tree
// its origin is, so this looks inside none of them, and counts each as the most that it could be.
import ../share/scoring
import ./access { Viewer }
import ./facts
import ./state { Phase, State }

// This is none unless the evening is under way. Before that, the tree is a secret too.
pub fn points(db: State, viewer: Viewer) -> Int? {
  claim is_right(db, viewer.evening_id, viewer.evening.phase, result)

  if viewer.evening.phase is not :tasting { return none }
  most = most_for_a_bottle(db, viewer.evening_id)
  left = db.bottles.keys_in(:under(viewer.evening_id))
    .sum(key => if db.bottles.get(key)?.stage is some(:waiting | :poured) { most } else { 0 })

  prove left == if_each_were_worth(db, viewer.evening_id, most)
  proof the_most_is_enough(db, viewer.evening_id, most)
  left
}

// The top score of the tree's deepest place.
fn most_for_a_bottle(db: State, evening_id: Str) -> Int {
  claim no_place_is_worth_more(db, evening_id, result)
  claim some_place_is_worth(db, evening_id, result)

  db.places.keys_in(:under(evening_id))
      .map(key => scoring.top_score((db.places.get(key) else panic("it was just listed")).trail))
      .max()
    else 0
}

// ## What's claimed

// Whether there's a figure just while the evening is under way, which counts each remaining bottle
// as one place on the tree, and is enough.
pub spec fn is_right(db: State, evening_id: Str, phase: Phase, shown: Int?) -> Bool {
  figure = shown else return phase is not :tasting
  phase is :tasting and is_enough(db, evening_id, figure) and any worth: Int {
    some_place_is_worth(db, evening_id, worth)
      and no_place_is_worth_more(db, evening_id, worth)
      and figure == if_each_were_worth(db, evening_id, worth)
  }
}

spec fn if_each_were_worth(db: State, evening_id: Str, worth: Int) -> Int {
  db.bottles.keys_in(:under(evening_id))
    .sum(key => if facts.remains(db, evening_id, key.1) { worth } else { 0 })
}

spec fn no_place_is_worth_more(db: State, evening_id: Str, most: Int) -> Bool {
  every id: Text {
    if db.places.row((evening_id, id)) is some(place) { facts.worth(place.trail) <= most }
  }
}

spec fn some_place_is_worth(db: State, evening_id: Str, most: Int) -> Bool {
  keys = db.places.keys_in(:under(evening_id))
  if keys.is_empty() { return most == 0 }
  any key in keys {
    db.places.row(key) is some(place) and facts.worth(place.trail) == most
  }
}

// Whether exactly right guesses for all the remaining bottles would earn no more than the figure.
// That their origins are on the tree is checked at every save.
spec fn is_enough(db: State, evening_id: Str, figure: Int) -> Bool {
  keys = db.bottles.keys_in(:under(evening_id))
  if every key in keys { is_from_the_tree(db, evening_id, key.1) } {
    keys.sum(key => still_to_win(db, evening_id, key.1)) <= figure
  }
}

spec fn still_to_win(db: State, evening_id: Str, number: Int) -> Int {
  if facts.remains(db, evening_id, number) { facts.top_score(db, evening_id, number) } else { 0 }
}

spec fn is_from_the_tree(db: State, evening_id: Str, number: Int) -> Bool {
  facts.wine(db, evening_id, number) is some(wine)
    and db.places.row((evening_id, wine.origin[wine.origin.size - 1]))?.trail == some(wine.origin)
}

proof fn the_most_is_enough(db: State, evening_id: Str, most: Int) {
  require no_place_is_worth_more(db, evening_id, most)
  claim is_enough(db, evening_id, if_each_were_worth(db, evening_id, most))

  keys = db.bottles.keys_in(:under(evening_id))
  if every key in keys { is_from_the_tree(db, evening_id, key.1) } {
    sum_le(
      keys,
      key => still_to_win(db, evening_id, key.1),
      key => if facts.remains(db, evening_id, key.1) { most } else { 0 },
    )
  }
}
