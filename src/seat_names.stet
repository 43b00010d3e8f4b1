// The name that a taster goes by at one evening, whatever their account is called.
import calls { Edit }
import server/backend { User }
import server/rules
import ../share/names { UserName }
import ./access
import ./account
import ./facts
import ./state { database, State }
import ../share/typed_text

pub fn of(db: State, evening_id: Str, taster_id: Str) -> UserName {
  db.seat_names.get((evening_id, taster_id)) else panic("every seat has a name")
}

export mutation rename(
  user: User,
  edit db: State,
  evening_id: Text,
  name: Edit<UserName>,
) -> UserName {
  spec seat = (evening_id, facts.taster_of(old db, user.id, evening_id))

  // It's saved as it was sent, and nothing else changes.
  claim if succeeds {
    facts.has_seat(db, user.id, evening_id)
      and (old db).seat_names.row(seat) is some(was)
      and result == name.over(was)
      and db.seat_names.row(seat) == some(result)
      and db.seat_names.differs_only_at(old db.seat_names, seat)
      and identical(db, State { ..old db, seat_names: db.seat_names })
  }

  taster = access.seat_holder(db, user, evening_id)
  if taster.evening.phase is not :preparing {
    fail calls.invalid("The tasting has begun, so names can't be changed.")
  }

  new_name = name.over(of(db, evening_id, taster.taster_id))
  db.seat_names.remove((evening_id, taster.taster_id))  // so that "bo" can become "Bo"
  give(edit db, evening_id, taster.taster_id, new_name)
  new_name
}

pub fn give(edit db: State, evening_id: Str, taster_id: Str, name: UserName) {
  check_free(db, evening_id, name)
  db.seat_names.insert((evening_id, taster_id), name)
}

// Refuses a name that reads as empty, or the same as a seat's, even one whose taster has been
// removed.
pub fn check_free(db: State, evening_id: Str, name: UserName) {
  names.check_new_user_name(name)
  if not is_free(db, evening_id, name) {
    fail calls.invalid(
      "Someone at this evening already has that name. Choose another.",
      field: "name",
    ).with_code("name_taken")
  }
}

fn is_free(db: State, evening_id: Str, name: Str) -> Bool {
  db.seat_names.count_by(it => it.reading, (evening_id, typed_text.name_key(name))) == 0
}

// ## Seats that an earlier release saved with no names

// Each takes its account's name, with a number if that's taken. A start that's cut short leaves the
// rest to the next.
pub fn name_older_seats() {
  for turn in turns(database.state()) {
    database.change(rules.no_caller(), (db, _) => take_turn(edit db, turn))
  }
}

data Turn { seat: (Text, Text), may_number: Bool }

fn turns(db: State) -> List<Turn> {
  // Someone who is seated has a better right to a name than someone who was removed.
  unnamed = db.seats.keys_in(:all)
    .filter(key => not db.seat_names.has(key))
    .sorted_by(key => db.seats.get(key) == some(:removed))

  // The numbers come last, so that none takes the name of an account that's called "Ann (2)".
  [false, true].flat_map(may_number => unnamed.map(seat => Turn { seat, may_number }))
}

fn take_turn(edit db: State, turn: Turn) {
  if db.seat_names.has(turn.seat) { return }
  (evening_id, taster_id) = turn.seat
  own = db.names.get(taster_id) else panic("every account has a name")
  name = if turn.may_number { numbered(db, evening_id, own) } else { own }
  if is_free(db, evening_id, name) { db.seat_names.insert(turn.seat, name) }
}

fn numbered(db: State, evening_id: Str, name: Str) -> UserName {
  var number = 2
  loop {
    ending: Text = " ({number})"
    start = name.first_chars(names.longest_user_name - ending.size)
    candidate = UserName.of(start + ending) else panic("there's room for the number")
    if is_free(db, evening_id, candidate) { return candidate }
    number += 1
  }
}
