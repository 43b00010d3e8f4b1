import ./seat_names
import ./state { Seat }

// Each is an evening, an account's name and a seat. The accounts' ids are in this order.
fn names_given_to(seats: [(Text, Text, Seat)]) -> List<Text> {
  var db = State {}
  for i, (evening_id, name, seat) in seats {
    db.names.insert("{i}", UserName.of(name) else panic("not a name"))
    db.seats.insert((evening_id, "{i}"), seat)
  }

  for turn in turns(db) { take_turn(edit db, turn) }

  // A later start leaves them as they are.
  for id in db.names.all().keys() { db.names.put(id, "Renamed") }
  for turn in turns(db) { take_turn(edit db, turn) }
  List.filled_by(seats.size, i => seat_names.of(db, seats[i].0, "{i}"))
}

test "older seats take their accounts' names, with clashes numbered" {
  expect names_given_to([
    ("e", "Ann", :seated), ("e", "ÁNN", :seated), ("e", "Ann", :seated), ("f", "Ann", :seated),
  ]) == ["Ann", "ÁNN (2)", "Ann (3)", "Ann"]
  expect names_given_to([("e", "Ann", :removed), ("e", "Ann", :seated)]) == ["Ann (2)", "Ann"]
  expect names_given_to([("e", "Ann", :seated), ("e", "Ann", :seated), ("e", "ann (2)", :seated)])
    == ["Ann", "Ann (3)", "ann (2)"]

  longest = "é".repeat(100)
  expect names_given_to([("e", longest, :seated), ("e", longest, :seated)])
    == [longest, "é".repeat(96) + " (2)"]
}
