// The tests behind `State.invariants`, which say how rows have to agree with one another.
import ./state { State }

// A bottle with no wine couldn't be poured or scored. A wine with no bottle would be a secret that
// outlived its deletion.
pub fn bottles_have_wines(before: State, after: State) -> Bool {
  after.bottles.all_changes(before.bottles, (key, _, _) => is_paired(after, key))
    and after.wines.all_changes(before.wines, (key, _, _) => is_paired(after, key))
}

fn is_paired(db: State, key: (Text, Int)) -> Bool { db.bottles.has(key) == db.wines.has(key) }

// A guess that had another owner couldn't be read, so it would score nothing.
pub fn tasters_own_guesses(before: State, after: State) -> Bool {
  after.guesses.all_changes(before.guesses, ((_, _, taster_id), _, now) => {
    now is none or now?.owner == taster_id
  })
}
