// Who is at an evening.
import calls
import server/backend { User }
import ./access
import ./access { Viewer }
import ./account
import ./door_code
import ./state { Seat, State }

pub data Taster { key id: Text, name: Text, is_me: Bool }
pub data GuestList { seated: List<Taster>, removed: List<Taster> }

// The tasters who have a seat, in the order of their names.
pub fn seated(db: State, viewer: Viewer) -> List<Taster> { tasters_with(db, viewer, :seated) }

fn tasters_with(db: State, viewer: Viewer, seat: Seat) -> List<Taster> {
  var tasters = List<Taster>()
  for row in db.seats.all().under(viewer.evening_id) {
    (_, id) = row.key()
    if row.value() == seat {
      tasters.push(Taster { id, name: account.name_of(db, id), is_me: id == viewer.user_id })
    }
  }

  tasters.sorted_by(taster => taster.name.lower_ascii())
}

export query guest_list(user: User, db: State, evening_id: Text) -> GuestList {
  host = access.host(db, user, evening_id)
  GuestList { seated: seated(db, host), removed: tasters_with(db, host, :removed) }
}

// Returns the evening's id. Its host, or someone who already has a seat, is just shown the way.
export mutation join(user: User, edit db: State, code: Text) -> Text {
  id = access.evening_to_join(db, user, door_code.tidy(code))
  evening = db.evenings.get(id) else fail calls.not_found()
  if evening.host_id == user.id or db.seats.has((id, user.id)) { return id }
  access.check_not_ended(evening)
  db.seats.insert((id, user.id), :seated)
  id
}

// Removes a taster, or lets them back.
export mutation set_seat(
  user: User,
  edit db: State,
  evening_id: Text,
  taster_id: Text,
  seat: Seat,
) {
  _ = access.acting_host(db, user, evening_id)
  if not db.seats.has((evening_id, taster_id)) {
    fail calls.not_found("They haven't joined this evening.")
  }

  db.seats.put((evening_id, taster_id), seat)
}
