// The name that a taster goes by at one evening, whatever their account is called.
import calls { Edit }
import server/backend { User }
import ../share/names { UserName }
import ./access
import ./facts
import ./state { State }
import ../share/typed_text

pub fn of(db: State, evening_id: Str, taster_id: Str) -> UserName {
  db.seat_names.get((evening_id, taster_id)) else panic("every seat has a name")
}

export mutation rename(
  user: User,
  edit db: State,
  evening_id: Text,
  name: Edit<UserName>,
) -> UserName {
  spec seat = (evening_id, facts.taster_of(old db, user.id, evening_id))

  // It's saved as it was sent, and nothing else changes.
  claim if succeeds {
    facts.has_seat(db, user.id, evening_id)
      and (old db).seat_names.row(seat) is some(was)
      and result == name.over(was)
      and db.seat_names.row(seat) == some(result)
      and db.seat_names.differs_only_at(old db.seat_names, seat)
      and identical(db, State { ..old db, seat_names: db.seat_names })
  }

  taster = access.seat_holder(db, user, evening_id)
  if taster.evening.phase is not :preparing {
    fail calls.invalid("The tasting has begun, so names can't be changed.")
  }

  new_name = name.over(of(db, evening_id, taster.taster_id))
  db.seat_names.remove((evening_id, taster.taster_id))  // so that "bo" can become "Bo"
  give(edit db, evening_id, taster.taster_id, new_name)
  new_name
}

pub fn give(edit db: State, evening_id: Str, taster_id: Str, name: UserName) {
  check_free(db, evening_id, name)
  db.seat_names.insert((evening_id, taster_id), name)
}

// Refuses a name that reads as empty, or the same as a seat's, even one whose taster has been
// removed.
pub fn check_free(db: State, evening_id: Str, name: UserName) {
  names.check_new_user_name(name)
  if not is_free(db, evening_id, name) {
    fail calls.invalid(
      "Someone at this evening already has that name. Choose another.",
      field: "name",
    ).with_code("name_taken")
  }
}

pub fn is_free(db: State, evening_id: Str, name: Str) -> Bool {
  db.seat_names.count_by(it => it.reading, (evening_id, typed_text.name_key(name))) == 0
}
