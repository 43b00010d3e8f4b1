// Guests, who walk in with a door code and a name, and have no account.
import calls
import server/backend { After, Password, Request, Session, User }
import server/email_codes
import server/members
import ../share/names { UserName }
import ./access
import ./account_mail
import ./door { Knock }
import ./seat_names
import ./state { database, State }

// A guest has no seat until they've taken one, or once their evening has been deleted.
pub type Who = account(name: UserName) | guest(seat: OwnSeat?)

pub data OwnSeat {
  evening_id: Text,
  name: UserName,
  is_removed: Bool,
  has_key: Bool,
  is_key_unwritten: Bool,
}

export query who(user: User, db: State) -> Who {
  if db.names.get(user.id) is some(name) { return :account(name) }
  evening_id = db.guest_evening(user.id) else return :guest(none)
  taster_id = db.taster_id(evening_id, user.id)
  saved = db.guest_seats.get((evening_id, user.id))
  :guest(OwnSeat {
    evening_id,
    name: seat_names.of(db, evening_id, taster_id),
    is_removed: db.seats.get((evening_id, taster_id)) == some(:removed),
    has_key: saved?.key_hash is not none,
    is_key_unwritten: saved?.is_key_unwritten == true,
  })
}

// The caller's seat if they're a guest, for a screen that visitors see too.
export query own_seat(user: User?, db: State) -> OwnSeat? by anyone {
  if who(try user, db) is :guest(seat) { seat } else { none }
}

// Signs a visitor in as a guest, who then calls `take_seat`. Returns false for a wrong code.
export mutation walk_in(edit session: Session, code: Text, name: UserName) -> Bool by anyone {
  safe to repeat

  knock = Knock { code, name, source: session.request.source() }
  door.sign_in_guest(edit session, knock)
}

// Gives the calling guest a seat. Returns the evening's id, or none for a wrong code.
export mutation take_seat(
  _: User,
  request: Request,
  code: Text,
  name: UserName?,
) -> After<Knock, Text?> {
  After(Knock { code, name, source: request.source() })
}

// ## Staying on

// Makes the calling guest's user an account. The page calls this twice, as it does `account.join`,
// and only someone who has the mailed code can learn that an address is taken.
export mutation create_account(
  edit session: Session,
  user: User,
  name: UserName,
  email: Text,
  password: Password,
  code: Text?,
) {
  access.check_is_guest(database.state(), user)
  names.check_new_user_name(name)
  account_mail.check_can_send()
  typed = code else return email_codes.request(session.request, email, database)
  if not email_codes.is_valid(email, typed, database) {
    fail calls.invalid("That code is wrong or has expired.", field: "code")
  }

  (caller, login) = (user.http_caller(), members.Login(email, password))
  session.response = members.upgrade_guest(session.request, caller, login, database, (draft, _) => {
    email_codes.confirm(edit draft.tx, user.owner(), typed, database)
    stay_on(edit draft.state, draft.tx.user_id, name)
    backend.signed_in(user.id)
  }) catch failure {
    if failure.server_kind() is not :name_taken { fail failure }
    fail calls.invalid(taken_message, field: "email")
  }
}

const taken_message =
  "That address already has an account or an invitation, so you're still a guest."

pub fn stay_on(edit db: State, user_id: Text, name: UserName) {
  // No seat, seat's name or guess changes, and each seat is still the same user's.
  claim identical(db, State { ..old db, names: db.names, guest_seats: db.guest_seats })
  claim every key: (Text, Text) {
    db.guest_seats.row(key)?.taster_id == (old db).guest_seats.row(key)?.taster_id
  }

  // They have an account, so no key moves their seat.
  claim db.has_account(user_id)

  db.names.insert(user_id, name)
  id = db.guest_evening(user_id) else return
  _ = db.guest_seats.update((id, user_id), seat => { seat.key_hash = none })
}
