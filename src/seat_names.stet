// The name that a taster goes by at one evening, whatever their account is called.
import calls
import ./state { State, UserName }
import ./typed_text

pub fn of(db: State, evening_id: Str, taster_id: Str) -> UserName {
  db.seat_names.get((evening_id, taster_id)) else panic("every seat has a name")
}

// Refuses a name that reads the same as a seat's, even one whose taster has been removed.
pub fn check_is_free(db: State, evening_id: Str, name: Str) {
  if not is_free(db, evening_id, name) {
    fail calls.invalid(
      "Someone at this evening already has that name. Choose another.",
      field: "name",
    ).with_code("name_taken")
  }
}

fn is_free(db: State, evening_id: Str, name: Str) -> Bool {
  db.seat_names.count_by(it => it.reading, (evening_id, typed_text.name_key(name))) == 0
}

// Earlier releases saved seats with no names. Each takes its account's, with a number if that's
// taken.
pub fn name_older_seats(edit db: State) {
  // Someone who is seated has a better right to a name than someone who was removed.
  unnamed = db.seats.keys_in(:all)
    .filter(key => not db.seat_names.has(key))
    .sorted_by(key => db.seats.get(key) == some(:removed))

  // The numbers come last, so that none takes the name of an account that's called "Ann (2)".
  for may_number in [false, true] {
    for key in unnamed {
      if db.seat_names.has(key) { continue }
      own = db.names.get(key.1) else panic("every account has a name")
      name = if may_number { numbered(db, key.0, own) } else { own }
      if is_free(db, key.0, name) { db.seat_names.insert(key, name) }
    }
  }
}

fn numbered(db: State, evening_id: Str, name: Str) -> UserName {
  var number = 2
  loop {
    ending: Text = " ({number})"
    start = name.first_chars(100 - ending.size)  // A UserName can't be longer than that.
    candidate = UserName.of(start + ending) else panic("there's room for the number")
    if is_free(db, evening_id, candidate) { return candidate }
    number += 1
  }
}
