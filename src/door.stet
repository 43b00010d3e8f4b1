// The way to a seat, by an evening's door code.
//
// Everyone has their code looked up in the same way, and stays out if they've been removed. Someone
// who is already at the evening is just shown the way. A newcomer needs an open door and a free
// name. An account and a guest are meant to differ only in these:
// - A wrong code counts against an account, but against a guest's network.
// - An account's seat takes the account's name unless it's given another. A guest has to give one.
// - An account's seat is under its own id. A guest's has a new one, so that a key can move it.
// - A guest has only one evening, and none that's for accounts only.
// - A guest comes twice: as a visitor, to be signed in, and then for their seat.
import calls
import server/backend { Session, Tx, User }
import server/members
import server/rules
import ../share/names { UserName }
import ./access
import ./account
import ./door_code
import ./facts
import ./seat_names
import ./state { database, Evening, GuestSeat, State }
import ./wrong_codes { Tally }

// ## For everyone

// A wrong code returns none, since a refusal would undo the counting of it.
fn find_evening(edit db: State, tally: Tally, now: Moment, code: Str) -> (Text, Evening)? {
  wrong_codes.check_may_try(db, tally, now)
  found = db.evenings.find(it => it.code, door_code.tidy(code))
  if found is none { wrong_codes.count(edit db, tally, now) }
  found
}

fn check_takes_newcomers(evening: Evening) {
  access.check_not_ended(evening)
  if evening.is_door_closed {
    fail calls.forbidden("The door is closed. Ask your host to open it.")
  }
}

fn add_seat(edit db: State, evening_id: Str, taster_id: Str, name: UserName) {
  seat_names.give(edit db, evening_id, taster_id, name)
  db.seats.insert((evening_id, taster_id), :seated)
}

// ## For an account

// Returns the evening's id, or none for a wrong code.
pub fn seat_account(edit db: State, user: User, now: Moment, code: Str, name: UserName?) -> Text? {
  access.check_has_account(db, user)
  (id, evening) = try find_evening(edit db, :account(user.id), now, code)
  access.check_not_removed(db, id, user.id)
  taster_id = db.taster_id(id, user.id)
  if evening.host_id == user.id or db.seats.has((id, taster_id)) { return id }

  check_takes_newcomers(evening)
  seat_name = name else account.my_name(user, db)
  add_seat(edit db, id, taster_id, seat_name)
  id
}

// ## For a guest

// What someone with no account has typed at the door, and the network that it came from.
pub data Knock { code: Text, name: UserName?, source: u64 }

// The first step, which signs a visitor in as a guest if they would get a seat. Returns false for a
// wrong code.
//
// Each try makes another guest, and nobody can reach one whose reply was lost. So this reserves
// nothing, and the second step checks everything again.
pub fn sign_in_guest(edit session: Session, knock: Knock) -> Bool {
  if not database.change(rules.no_caller(), (db, tx) => would_seat_guest(edit db, tx.now, knock)) {
    return false
  }

  session.response = members.sign_up_as_guest(
    session.request,
    members.allow_guests(),
    database,
    (_, guest) => { backend.signed_in(guest.id) },
  )
  true
}

pub fn would_seat_guest(edit db: State, now: Moment, knock: Knock) -> Bool {
  claim identical(db, State { ..old db, wrong_codes: db.wrong_codes })

  (id, evening) = find_evening(edit db, :network(knock.source), now, knock.code) else return false
  _ = new_guests_name(db, id, evening, knock)
  true
}

// The second step. A transaction can't see its request's network, so `guests.take_seat` returns a
// Knock, and this is the transaction.
pub Knock is backend.Change {
  fn save(self, user: User, edit db: State, edit tx: Tx) -> Text? {
    seat_guest(edit db, user, tx.now, self)
  }
}

// Returns the evening's id, or none for a wrong code.
pub fn seat_guest(edit db: State, user: User, now: Moment, knock: Knock) -> Text? {
  // Only an evening's own code gives a seat at it.
  claim if succeeds {
    if result is some(id) {
      db.evenings.row(id)?.code == door_code.tidy(knock.code)
        and db.seats.differs_only_at(old db.seats, (id, facts.taster_of(db, user.id, id)))
    } else {
      identical(db, State { ..old db, wrong_codes: db.wrong_codes })
    }
  }

  access.check_is_guest(db, user)
  (id, evening) = try find_evening(edit db, :network(knock.source), now, knock.code)
  access.check_not_removed(db, id, user.id)
  if evening.host_id == user.id { panic("a host has an account") }
  if db.guest_evening(user.id) is some(own) {
    if own != id { fail calls.forbidden(one_evening_message) }
    return id
  }

  seat_name = new_guests_name(db, id, evening, knock)
  taster_id = new_taster_id(user.id)
  db.guest_seats.insert((id, user.id), GuestSeat { taster_id })
  add_seat(edit db, id, taster_id, seat_name)
  id
}

const one_evening_message =
  "Your seat is for one evening only. To join another, create an account or sign out."

// Fails unless the evening has a seat for a new guest of that name.
fn new_guests_name(db: State, evening_id: Str, evening: Evening, knock: Knock) -> UserName {
  check_takes_newcomers(evening)
  if evening.is_accounts_only {
    fail calls.forbidden("This evening is for accounts only. Sign in or create an account.")
      .with_code("accounts_only")
  }

  name = knock.name else fail calls.invalid("Enter your name.", field: "name")
  seat_names.check_free(db, evening_id, name)
  name
}

// This is no user's id, so a user whom a key takes the seat from is left with nothing.
pub fn new_taster_id(user_id: Str) -> Text { "guest-{user_id}" }
