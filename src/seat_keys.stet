// The key that returns a guest to their seat from another phone. Only its hash is saved.
import calls
import codec
import error
import sha256
import client/new_token
import server/backend { Session, ShownOnce, User }
import server/members
import ./access
import ./door_code
import ./facts
import ./state { database, GuestSeat, State }

const length = 12

fn hash_of(key: Str) -> Text { codec.hex(sha256.sha256(door_code.tidy(key))) }

// Gives the calling guest a key, which ends any that they had.
export mutation renew(user: User, edit db: State) -> ShownOnce {
  key = door_code.random(length)
  set_key(edit db, user, hash_of(key))
  backend.show_once(new_token.any_new(copy key, sha256.sha256(key)))
}

pub fn set_key(edit db: State, user: User, key_hash: Text) {
  claim succeeds
    == (not (old db).has_account(user.id) and (old db).guest_evening(user.id) is not none)

  // Only their own key changes, and the new one has yet to be written down.
  claim if succeeds {
    (old db).guest_evening(user.id) is some(id)
      and db.guest_seats.row((id, user.id)) == some(GuestSeat {
        taster_id: facts.taster_of(old db, user.id, id),
        key_hash,
        is_key_unwritten: true,
      })
      and db.guest_seats.differs_only_at(old db.guest_seats, (id, user.id))
      and identical(db, State { ..old db, guest_seats: db.guest_seats })
  }

  access.check_is_guest(db, user)
  id = db.guest_evening(user.id) else fail calls.invalid("You don't have a seat yet.")
  _ = db.guest_seats.update((id, user.id), seat => {
    seat.key_hash = key_hash
    seat.is_key_unwritten = true
  })
}

// Ends the calling guest's reminder. Returns false if that's no longer their key, as when another
// tab or a late request has replaced it.
export mutation note_written(user: User, edit db: State, key: Text) -> Bool {
  claim succeeds
    and result
      == ((old db).guest_evening(user.id) is some(id)
        and (old db).guest_seats.row((id, user.id))?.key_hash == some(hash_of(key)))

  // No reminder ends but their own, and no key or seat changes.
  claim if succeeds and result {
    (old db).guest_evening(user.id) is some(id)
      and (old db).guest_seats.row((id, user.id)) is some(seat)
      and db.guest_seats.row((id, user.id)) == some(GuestSeat { ..seat, is_key_unwritten: false })
      and db.guest_seats.differs_only_at(old db.guest_seats, (id, user.id))
      and identical(db, State { ..old db, guest_seats: db.guest_seats })
  } else {
    identical(db, old db)
  }

  id = db.guest_evening(user.id) else return false
  seat = db.guest_seats.get((id, user.id)) else return false
  if seat.key_hash != some(hash_of(key)) { return false }
  db.guest_seats.put((id, user.id), seat.with_key_written())
  true
}

// Signs a visitor in to the seat that has this key, and returns its evening's id. A guest's user
// can't sign in twice, so the seat moves to a new one, and the old one is removed with its session.
export mutation use_key(edit session: Session, key: Text) -> Text by anyone {
  safe to repeat

  // Looking first keeps a wrong key from using up the network's allowance of new guests.
  key_hash = hash_of(key)
  (evening_id, _) = holder(database.state(), key_hash).0
  session.response = members.sign_up_as_guest(
    session.request,
    members.allow_guests(),
    database,
    (draft, guest) => {
      earlier_id = move_seat(edit draft.state, key_hash, draft.tx.user_id) catch _ {
        fail error.bad_request("That key has just stopped working.")
      }

      members.remove_account(edit draft.tx, earlier_id, members.allowed_by_app(), database)
      backend.signed_in(guest.id)
    },
  )
  evening_id
}

// Returns the user who had the seat until now.
pub fn move_seat(edit db: State, key_hash: Text, user_id: Text) -> Text {
  // No seat, name or guess changes, so neither does a score.
  claim identical(db, State { ..old db, guest_seats: db.guest_seats })

  // Only the seat that has this key moves, and only from a guest who hasn't been removed. They
  // have the key, so they aren't reminded to get one.
  claim if succeeds {
    (old db).guest_seats.find(it => it.key, key_hash) is some(((id, earlier), seat))
      and earlier == result
      and (old db).guest_seats.row((id, earlier)) == some(seat)
      and seat.key_hash == some(key_hash)
      and not db.has_account(earlier)
      and db.seats.row((id, seat.taster_id)) != some(:removed)
      and db.guest_seats.row((id, user_id)) == some(GuestSeat { ..seat, is_key_unwritten: false })
      and db.guest_seats.row((id, earlier)) is none
      and (old db).guest_seats.row((id, user_id)) is none
      and every key: (Text, Text) {
        key == (id, user_id)
          or key == (id, earlier)
          or db.guest_seats.row(key) == (old db).guest_seats.row(key)
      }
  }

  if db.has_account(user_id) or db.guest_evening(user_id) is not none {
    panic("the user is a new guest")
  }

  ((evening_id, earlier_id), seat) = holder(db, key_hash)
  db.guest_seats.remove((evening_id, earlier_id))
  db.guest_seats.insert((evening_id, user_id), seat.with_key_written())
  earlier_id
}

// A key that has been replaced is refused just as a made-up one is.
fn holder(db: State, key_hash: Text) -> ((Text, Text), GuestSeat) {
  unknown = calls.invalid("No seat has that key. Check what you've typed.", field: "key")
  ((evening_id, user_id), seat) = db.guest_seats.find(it => it.key, key_hash) else fail unknown
  if db.has_account(user_id) { fail unknown }
  access.check_not_removed(db, evening_id, user_id)
  ((evening_id, user_id), seat)
}
