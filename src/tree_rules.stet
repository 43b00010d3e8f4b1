// The tests behind the rule that every place, origin and guess is on its evening's tree. Scoring
// compares trails step by step, so a trail that skipped a step or went nowhere would be misjudged.
import server/private_rows
import server/private_rows { Private }
import ./state { State }

pub fn all_hold(before: State, after: State) -> Bool {
  places_hold = after.places.all_changes(before.places, ((evening_id, id), _, now) => {
    place = now else return not is_needed(after, evening_id, id)
    above = place.trail[..place.trail.size - 1]
    place.trail.last() == id and (above.is_empty() or is_on_tree(after, evening_id, above))
  })

  origins_hold = after.wines.all_changes(before.wines, ((evening_id, _), _, now) => {
    is_on_tree(after, evening_id, inside(now else return true).origin)
  })

  guesses_hold = after.guesses.all_changes(before.guesses, ((evening_id, _, _), _, now) => {
    is_on_tree(after, evening_id, inside(now else return true).trail)
  })

  places_hold and origins_hold and guesses_hold
}

fn is_on_tree(db: State, evening_id: Str, trail: [Text]) -> Bool {
  id = trail.last() else return false
  db.places.get((evening_id, id)) is some(place) and place.trail == trail
}

// No guess can need a place that's being removed, since another rule allows that only before the
// first bottle is poured.
fn is_needed(db: State, evening_id: Str, id: Str) -> Bool {
  db.places.all().under(evening_id).values().any(place => place.trail.has(id))
    or db.wines.all().under(evening_id).values().any(wine => inside(wine).origin.has(id))
}

fn inside<T>(stored: Private<T>) -> read T {
  from stored

  stored.read(private_rows.read_as(stored.owner)) else panic("its owner can read it")
}
