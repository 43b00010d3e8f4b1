// Tells the page who its caller is: an account, or a guest, who has walked in without one.
import server/backend { After, Password, Request, Session, User }
import ../share/names { UserName }
import ./door { Knock }
import ./new_accounts
import ./seat_names
import ./state { State }

// A guest has no seat until they've taken one, or once their evening has been deleted.
pub type Who = account(name: UserName) | guest(seat: OwnSeat?)

pub data OwnSeat {
  evening_id: Text,
  name: UserName,
  is_removed: Bool,
  has_key: Bool,
  is_key_unwritten: Bool,
}

export query who(user: User, db: State) -> Who {
  if db.names.get(user.id) is some(name) { return :account(name) }
  evening_id = db.guest_evening(user.id) else return :guest(none)
  taster_id = db.taster_id(evening_id, user.id)
  saved = db.guest_seats.get((evening_id, user.id))
  :guest(OwnSeat {
    evening_id,
    name: seat_names.of(db, evening_id, taster_id),
    is_removed: db.seats.get((evening_id, taster_id)) == some(:removed),
    has_key: saved?.key_hash is not none,
    is_key_unwritten: saved?.is_key_unwritten == true,
  })
}

// The caller's seat if they're a guest, for a screen that visitors see too.
export query own_seat(user: User?, db: State) -> OwnSeat? by anyone {
  if who(try user, db) is :guest(seat) { seat } else { none }
}

// ## Calls whose work is done elsewhere
// They're here because a call's address is made from its file's name.

// Signs a visitor in as a guest, who then calls `take_seat`. Returns false for a wrong code.
export mutation walk_in(edit session: Session, code: Text, name: UserName) -> Bool by anyone {
  safe to repeat

  knock = Knock { code, name, source: session.request.source() }
  door.sign_in_guest(edit session, knock)
}

// Gives the calling guest a seat. Returns the evening's id, or none for a wrong code.
export mutation take_seat(
  _: User,
  request: Request,
  code: Text,
  name: UserName?,
) -> After<Knock, Text?> {
  After(Knock { code, name, source: request.source() })
}

// Gives the calling guest an account.
export mutation create_account(
  edit session: Session,
  user: User,
  name: UserName,
  email: Text,
  password: Password,
  code: Text?,
) {
  new_accounts.for_guest(edit session, user, name, email, password, code)
}
