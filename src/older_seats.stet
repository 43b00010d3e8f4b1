// Names the seats that were saved before seats had names. main runs this at each start, and it
// finds nothing to do once they all have one.
import server/rules
import ../share/names { UserName }
import ./seat_names { is_free }
import ./state { database, State }

// Each takes its account's name, with a number if that's taken. A start that's cut short leaves the
// rest to the next.
pub fn give_names() {
  for turn in turns(database.state()) {
    database.change(rules.no_caller(), (db, _) => take_turn(edit db, turn))
  }
}

data Turn { seat: (Text, Text), may_number: Bool }

fn turns(db: State) -> List<Turn> {
  // Someone who is seated has a better right to a name than someone who was removed.
  unnamed = db.seats.keys_in(:all)
    .filter(key => not db.seat_names.has(key))
    .sorted_by(key => db.seats.get(key) == some(:removed))

  // The numbers come last, so that none takes the name of an account that's called "Ann (2)".
  [false, true].flat_map(may_number => unnamed.map(seat => Turn { seat, may_number }))
}

fn take_turn(edit db: State, turn: Turn) {
  if db.seat_names.has(turn.seat) { return }
  (evening_id, taster_id) = turn.seat
  own = db.names.get(taster_id) else panic("every account has a name")
  name = if turn.may_number { numbered(db, evening_id, own) } else { own }
  if is_free(db, evening_id, name) { db.seat_names.insert(turn.seat, name) }
}

fn numbered(db: State, evening_id: Str, name: Str) -> UserName {
  var number = 2
  loop {
    ending: Text = " ({number})"
    start = name.first_chars(names.longest_user_name - ending.size)
    candidate = UserName.of(start + ending) else panic("there's room for the number")
    if is_free(db, evening_id, candidate) { return candidate }
    number += 1
  }
}
