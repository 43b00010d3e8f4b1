// Proves that the mutations and queries of a round fit together. Nothing calls this code.
import calls { Seen }
import server/backend { User }
import ../share/scoring
import ./cellar
import ./cellar { Record }
import ./facts
import ./guessing
import ./results
import ./serving
import ./state { State }

// A seated taster can guess any place for a poured bottle, and the host can then reveal it. Anyone
// at the evening then gets its origin, and that guess with its score. A second guess is refused.
pub fn a_guess_is_scored_at_the_reveal(
  edit db: State,
  host: User,
  taster: User,
  onlooker: User,
  evening_id: Text,
  seen: Seen<Record>,
  place_id: Text,
) -> ProofOnly<Bool> fails nothing {
  proved require facts.is_in_charge(db, host.id, evening_id)
  proved require facts.has_seat(db, taster.id, evening_id) and taster.id != host.id
  proved require facts.attends(db, onlooker.id, evening_id)
  proved require facts.stage(db, evening_id, seen.value.number) == some(:poured)
  proved require cellar.is_up_to_date(db, evening_id, seen.value)
  proved require db.places.row((evening_id, place_id)) is not none
  claim result

  number = seen.value.number
  stakes = db.evenings.get(evening_id)?.stakes else return proof_only(false)
  trail = db.places.get((evening_id, place_id))?.trail else return proof_only(false)
  spec wine = facts.wine(db, evening_id, number)
  reply = {
    guessing.guess(taster, edit db, evening_id, number, place_id, "")
    serving.reveal_bottle(host, edit db, evening_id, seen)
    results.one(onlooker, db, evening_id, number)
  } catch _ {
    return proof_only(false)
  }

  shown = reply else return proof_only(false)
  is_late = is_refused(() => guessing.guess(taster, edit db, evening_id, number, place_id, ""))
  proof_only(
    is_late and wine?.origin == some(shown.origin) and any mark in shown.marks {
      mark.taster.id == facts.taster_of(db, taster.id, evening_id)
        and mark.trail == trail
        and mark.points == scoring.score(stakes, trail, shown.origin)
    }
  )
}

fn is_refused<E>(call: fn() fails E) -> Bool {
  call() catch _ { return true }
  false
}
