// What the saved rows say, in the words that the claims use. Nothing here is built, and none of it
// calls the code that those claims judge.
import server/private_rows
import ../share/scoring { Stakes, Trail }
import ./state { Guess, Stage, State, Wine }

pub spec fn hosts(db: State, user_id: Str, evening_id: Str) -> Bool {
  db.evenings.row(evening_id) is some(evening) and evening.host_id == user_id
}

// The id that the user's seat and guesses are under.
pub spec fn taster_of(db: State, user_id: Str, evening_id: Str) -> Str {
  if db.guest_seats.row((evening_id, user_id)) is some(seat) { seat.taster_id } else { user_id }
}

pub spec fn is_seated(db: State, taster_id: Str, evening_id: Str) -> Bool {
  db.seats.row((evening_id, taster_id)) == some(:seated)
}

pub spec fn has_seat(db: State, user_id: Str, evening_id: Str) -> Bool {
  is_seated(db, taster_of(db, user_id, evening_id), evening_id)
}

// Whether the user is the evening's host or one of its tasters.
pub spec fn attends(db: State, user_id: Str, evening_id: Str) -> Bool {
  db.evenings.row(evening_id) is not none
    and (hosts(db, user_id, evening_id) or has_seat(db, user_id, evening_id))
}

// Whether the user hosts the evening, and it hasn't ended.
pub spec fn is_in_charge(db: State, user_id: Str, evening_id: Str) -> Bool {
  hosts(db, user_id, evening_id) and db.evenings.row(evening_id)?.phase != some(:finished)
}

pub spec fn stage(db: State, evening_id: Str, number: Int) -> Stage? {
  db.bottles.row((evening_id, number))?.stage
}

pub spec fn is_revealed(db: State, evening_id: Str, number: Int) -> Bool {
  stage(db, evening_id, number) == some(:revealed)
}

pub spec fn wine(db: State, evening_id: Str, number: Int) -> Wine? {
  row = db.wines.row((evening_id, number)) else return none
  row.read(private_rows.read_as(row.owner))
}

pub spec fn guess(db: State, evening_id: Str, number: Int, taster_id: Str) -> Guess? {
  row = db.guesses.row((evening_id, number, taster_id)) else return none
  row.read(private_rows.read_as(taster_id))
}

// What a bottle has earned a taster: the score for their saved guess against its saved origin.
pub spec fn points(db: State, evening_id: Str, stakes: Stakes, number: Int, taster_id: Str) -> Int {
  if not is_revealed(db, evening_id, number) { return 0 }
  origin = wine(db, evening_id, number)?.origin else return 0
  trail = guess(db, evening_id, number, taster_id)?.trail else return 0
  scoring.score(stakes, trail, origin)
}

// What all of an evening's bottles have earned a taster.
pub spec fn total(db: State, evening_id: Str, stakes: Stakes, taster_id: Str) -> Int {
  db.bottles.keys_in(:under(evening_id))
    .sum(key => points(db, evening_id, stakes, key.1, taster_id))
}

// What an exactly right guess earns, for a bottle from a country, a region or a village.
pub spec fn worth(origin: Trail) -> Int { [4, 10, 20][origin.size - 1] }

pub spec fn top_score(db: State, evening_id: Str, number: Int) -> Int {
  origin = wine(db, evening_id, number)?.origin else return 0
  worth(origin)
}

// The top scores of an evening's revealed bottles, added up.
pub spec fn best_possible(db: State, evening_id: Str) -> Int {
  db.bottles.keys_in(:under(evening_id)).sum(key => best_for(db, evening_id, key.1))
}

pub spec fn best_for(db: State, evening_id: Str, number: Int) -> Int {
  if is_revealed(db, evening_id, number) { top_score(db, evening_id, number) } else { 0 }
}

// Whether the bottle is being tasted or is still to come.
pub spec fn remains(db: State, evening_id: Str, number: Int) -> Bool {
  stage(db, evening_id, number) is some(:waiting | :poured)
}

pub proof fn no_total_passes_the_best_possible(
  db: State,
  evening_id: Str,
  stakes: Stakes,
  taster_id: Str,
) {
  claim total(db, evening_id, stakes, taster_id) <= best_possible(db, evening_id)

  sum_le(
    db.bottles.keys_in(:under(evening_id)),
    key => points(db, evening_id, stakes, key.1, taster_id),
    key => best_for(db, evening_id, key.1),
  )
}

// So `wine` and `guess` are only none where no row is saved.
pub proof fn saved_rows_can_be_read(db: State, evening_id: Str, number: Int, taster_id: Str) {
  require db.is_valid()
  claim (wine(db, evening_id, number) is none) == (db.bottles.row((evening_id, number)) is none)
  claim (guess(db, evening_id, number, taster_id) is none)
    == (db.guesses.row((evening_id, number, taster_id)) is none)
}
