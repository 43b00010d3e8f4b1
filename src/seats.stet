// Who is at an evening.
import calls
import server/backend { Now, User }
import ../share/names { UserName }
import ./access
import ./access { Viewer }
import ./door
import ./door_code
import ./facts
import ./seat_names
import ./state { Evening, Seat, State }
import ../share/typed_text

pub data Taster { key id: Text, name: Text, is_me: Bool }

// `guest_ids` says which of them have no account, which only the host is told.
pub data TasterList { seated: List<Taster>, removed: List<Taster>, guest_ids: List<Text> }

// The tasters who have a seat, in the order of their names.
pub fn seated(db: State, viewer: Viewer) -> List<Taster> {
  claim are_seated(db, viewer.evening_id, result)

  tasters_with(db, viewer, :seated)
}

// Whether the list has each of the evening's seated tasters once, and nobody else.
pub spec fn are_seated(db: State, evening_id: Str, tasters: [Taster]) -> Bool {
  are_all_with(db, evening_id, :seated, tasters)
}

spec fn are_all_with(db: State, evening_id: Str, seat: Seat, tasters: [Taster]) -> Bool {
  (every taster in tasters { db.seats.row((evening_id, taster.id)) == some(seat) })
    and (every id: Text {
      if db.seats.row((evening_id, id)) == some(seat) {
        any taster in tasters { taster.id == id }
      }
    })
    and tasters.all_distinct(taster => taster.id)
}

fn tasters_with(db: State, viewer: Viewer, seat: Seat) -> List<Taster> {
  claim are_all_with(db, viewer.evening_id, seat, result)

  keys = db.seats.keys_in(:under(viewer.evening_id)).filter(key => db.seats.get(key) == some(seat))
  tasters = keys.map(((_, id)) => {
    Taster { id, name: seat_names.of(db, viewer.evening_id, id), is_me: id == viewer.taster_id }
  })

  prove every taster in tasters { db.seats.row((viewer.evening_id, taster.id)) == some(seat) }
  prove every id: Text {
    if db.seats.row((viewer.evening_id, id)) == some(seat) { keys.has((viewer.evening_id, id)) }
  }

  prove keys.all_distinct(key => key)
  prove keys.all_distinct(key => key.1)
  tasters.sorted_by(taster => typed_text.name_key(taster.name))
}

// Lists every taster, with an account or not. The name is older than guests, and stays because it's
// part of the call's address.
export query guest_list(user: User, db: State, evening_id: Text) -> TasterList {
  claim succeeds == facts.hosts(db, user.id, evening_id)

  host = access.host(db, user, evening_id)
  guest_ids = db.guest_seats.keys_in(:under(evening_id))
    .filter(key => not db.has_account(key.1))
    .map(key => db.taster_id(evening_id, key.1))
  TasterList { seated: seated(db, host), removed: tasters_with(db, host, :removed), guest_ids }
}

// Gives the calling account a seat. Returns the evening's id, or none for a wrong code.
export mutation join(
  user: User,
  now: Now,
  edit db: State,
  code: Text,
  name: UserName? = none,
) -> Text? {
  // Only an evening's own code gives a seat at it.
  claim if succeeds {
    if result is some(id) {
      facts.attends(db, user.id, id)
        and db.evenings.row(id)?.code == door_code.tidy(code)
        and db.seats.differs_only_at(old db.seats, (id, facts.taster_of(db, user.id, id)))
    } else {
      identical(db, State { ..old db, wrong_codes: db.wrong_codes })
    }
  }

  door.seat_account(edit db, user, now, code, name)
}

// Closes the door on newcomers, or opens it again.
export mutation set_door(user: User, edit db: State, evening_id: Text, is_closed: Bool) {
  claim succeeds == facts.is_in_charge(old db, user.id, evening_id)
  claim if succeeds { db.evenings.row(evening_id)?.is_door_closed == is_closed }

  saved = access.acting_host(db, user, evening_id).evening
  db.evenings.put(evening_id, Evening { ..saved, is_door_closed: is_closed })
}

// Turns new guests away, or lets them walk in again.
export mutation set_accounts_only(user: User, edit db: State, evening_id: Text, is_on: Bool) {
  claim succeeds == facts.is_in_charge(old db, user.id, evening_id)
  claim if succeeds { db.evenings.row(evening_id)?.is_accounts_only == is_on }

  saved = access.acting_host(db, user, evening_id).evening
  db.evenings.put(evening_id, Evening { ..saved, is_accounts_only: is_on })
}

// Removes a taster, or lets them back.
export mutation set_seat(
  user: User,
  edit db: State,
  evening_id: Text,
  taster_id: Text,
  seat: Seat,
) {
  _ = access.acting_host(db, user, evening_id)
  if not db.seats.has((evening_id, taster_id)) {
    fail calls.not_found("They haven't joined this evening.")
  }

  db.seats.put((evening_id, taster_id), seat)
}
