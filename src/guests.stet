// Guests, who walk in with a door code and a name, and have no account.
import calls
import server/backend { After, Password, Request, Session, Tx, User }
import server/email_codes
import server/members
import server/rules
import ../share/names { UserName }
import ./access
import ./account
import ./account_mail
import ./door_code
import ./facts
import ./seat_names
import ./seats
import ./state { database, Evening, GuestSeat, State }
import ./wrong_codes

// A guest has no seat until they've taken one, or once their evening has been deleted.
pub type Who = account(name: UserName) | guest(seat: OwnSeat?)

pub data OwnSeat {
  evening_id: Text,
  name: UserName,
  is_removed: Bool,
  has_key: Bool,
  is_key_unwritten: Bool,
}

export query who(user: User, db: State) -> Who {
  if db.names.get(user.id) is some(name) { return :account(name) }
  evening_id = db.guest_evening(user.id) else return :guest(none)
  taster_id = db.taster_id(evening_id, user.id)
  saved = db.guest_seats.get((evening_id, user.id))
  :guest(OwnSeat {
    evening_id,
    name: seat_names.of(db, evening_id, taster_id),
    is_removed: db.seats.get((evening_id, taster_id)) == some(:removed),
    has_key: saved?.key_hash is not none,
    is_key_unwritten: saved?.is_key_unwritten == true,
  })
}

// The caller's seat if they're a guest, for a screen that visitors see too.
export query own_seat(user: User?, db: State) -> OwnSeat? by anyone {
  if who(try user, db) is :guest(seat) { seat } else { none }
}

// What someone has typed at the door, and the network that it came from.
pub data Entry { code: Text, name: UserName?, source: u64 }

// Signs a visitor in as a guest, if that code and name would give them a seat. Returns false for a
// wrong code.
//
// Each try makes another guest, and nobody can reach one whose reply was lost. So this reserves
// nothing, and the guest then calls `take_seat`.
export mutation walk_in(edit session: Session, code: Text, name: UserName) -> Bool by anyone {
  safe to repeat

  entry = Entry { code, name, source: session.request.source() }
  if not database.change(rules.no_caller(), (db, tx) => knock(edit db, tx.now, entry)) {
    return false
  }

  session.response = members.sign_up_as_guest(
    session.request,
    members.allow_guests(),
    database,
    (_, guest) => { backend.signed_in(guest.id) },
  )
  true
}

pub fn knock(edit db: State, now: Moment, entry: Entry) -> Bool {
  claim identical(db, State { ..old db, wrong_codes: db.wrong_codes })

  (id, evening) = find_evening(edit db, now, entry) else return false
  _ = name_for_seat(db, id, evening, entry)
  true
}

// Returns the evening's id, or none for a wrong code. A guest who already has a seat there is just
// shown the way. A transaction can't see the request, so Entry's `save` is the transaction.
export mutation take_seat(
  _: User,
  request: Request,
  code: Text,
  name: UserName?,
) -> After<Entry, Text?> {
  After(Entry { code, name, source: request.source() })
}

pub Entry is backend.Change {
  fn save(self, user: User, edit db: State, edit tx: Tx) -> Text? {
    sit_down(edit db, user, tx.now, self)
  }
}

pub fn sit_down(edit db: State, user: User, now: Moment, entry: Entry) -> Text? {
  // Only an evening's own code gives a seat at it.
  claim if succeeds {
    if result is some(id) {
      db.evenings.row(id)?.code == door_code.tidy(entry.code)
        and db.seats.differs_only_at(old db.seats, (id, facts.taster_of(db, user.id, id)))
    } else {
      identical(db, State { ..old db, wrong_codes: db.wrong_codes })
    }
  }

  access.check_is_guest(db, user)
  (id, evening) = try find_evening(edit db, now, entry)
  if evening.host_id == user.id { panic("a host has an account") }
  if db.guest_evening(user.id) is some(own) {
    if own != id { fail calls.forbidden(one_evening_message) }
    access.check_not_removed(db, id, user.id)
    return id
  }

  name = name_for_seat(db, id, evening, entry)
  taster_id = new_taster_id(user.id)
  db.guest_seats.insert((id, user.id), GuestSeat { taster_id })
  seats.add(edit db, id, taster_id, name)
  id
}

// This is no user's id, so a user whom a key takes the seat from is left with nothing.
pub fn new_taster_id(user_id: Str) -> Text { "guest-{user_id}" }

const one_evening_message =
  "Your seat is for one evening only. To join another, create an account or sign out."

// A wrong code returns none, since a refusal would undo the counting of it.
fn find_evening(edit db: State, now: Moment, entry: Entry) -> (Text, Evening)? {
  wrong_codes.check_may_try(db, :network(entry.source), now)
  found = db.evenings.find(it => it.code, door_code.tidy(entry.code))
  if found is none { wrong_codes.count(edit db, :network(entry.source), now) }
  found
}

// Fails unless the evening has a seat for a new guest of that name.
fn name_for_seat(db: State, evening_id: Str, evening: Evening, entry: Entry) -> UserName {
  seats.check_takes_newcomers(evening)
  if evening.is_accounts_only {
    fail calls.forbidden("This evening is for accounts only. Sign in or create an account.")
      .with_code("accounts_only")
  }

  name = entry.name else fail calls.invalid("Enter your name.", field: "name")
  seat_names.check_free(db, evening_id, name)
  name
}

// ## Staying on

// Makes the calling guest's user an account. The page calls this twice, as it does `account.join`,
// and only someone who has the mailed code can learn that an address is taken.
export mutation create_account(
  edit session: Session,
  user: User,
  name: UserName,
  email: Text,
  password: Password,
  code: Text?,
) {
  access.check_is_guest(database.state(), user)
  names.check_new_user_name(name)
  account_mail.check_can_send()
  typed = code else return email_codes.request(session.request, email, database)
  if not email_codes.is_valid(email, typed, database) {
    fail calls.invalid("That code is wrong or has expired.", field: "code")
  }

  (caller, login) = (user.http_caller(), members.Login(email, password))
  session.response = members.upgrade_guest(session.request, caller, login, database, (draft, _) => {
    email_codes.confirm(edit draft.tx, user.owner(), typed, database)
    stay_on(edit draft.state, draft.tx.user_id, name)
    backend.signed_in(user.id)
  }) catch failure {
    if failure.server_kind() is not :name_taken { fail failure }
    fail calls.invalid(taken_message, field: "email")
  }
}

const taken_message =
  "That address already has an account or an invitation, so you're still a guest."

pub fn stay_on(edit db: State, user_id: Text, name: UserName) {
  // No seat, seat's name or guess changes, and each seat is still the same user's.
  claim identical(db, State { ..old db, names: db.names, guest_seats: db.guest_seats })
  claim every key: (Text, Text) {
    db.guest_seats.row(key)?.taster_id == (old db).guest_seats.row(key)?.taster_id
  }

  // They have an account, so no key moves their seat.
  claim db.has_account(user_id)

  db.names.insert(user_id, name)
  id = db.guest_evening(user_id) else return
  _ = db.guest_seats.update((id, user_id), seat => { seat.key_hash = none })
}
