// Who may see and do what. Queries and mutations get their rows from these functions, and don't
// test the user themselves.
import calls
import server/backend { User }
import server/private_rows
import ./facts
import ./state { Evening, Guess, State, Wine }

// Someone who hosts an evening or has a seat at it. Only this module can make one, so a query can't
// skip the check, or ask as someone else.
pub check Viewer {
  pub readonly user_id: Text,
  pub readonly taster_id: Text,  // Their seat and guesses are under this.
  pub readonly evening_id: Text,
  pub readonly evening: Evening,
}

pub fn Viewer.is_host(self) -> Bool { @evening.host_id == @user_id }

// A taster who watched the tree being built could tell which places the host needed.
pub fn Viewer.may_see_tree(self) -> Bool { @is_host() or @evening.phase is not :preparing }

const removed_message = "The host has removed you from this evening."

// A stranger gets the same answer whether or not the evening exists.
pub fn viewer(db: State, user: User, evening_id: Str) -> Viewer {
  claim succeeds == facts.attends(db, user.id, evening_id)
  claim if succeeds {
    result.user_id == user.id
      and result.taster_id == facts.taster_of(db, user.id, evening_id)
      and result.evening_id == evening_id
      and db.evenings.row(evening_id) == some(result.evening)
  }

  missing = calls.not_found("There's no such evening, or you don't have a seat at it.")
  evening = db.evenings.get(evening_id) else fail missing
  taster_id = db.taster_id(evening_id, user.id)
  if evening.host_id != user.id {
    seat = db.seats.get((evening_id, taster_id)) else fail missing
    if seat is :removed { fail calls.forbidden(removed_message) }
  }

  Viewer { user_id: user.id, taster_id, evening_id, evening }
}

pub fn host(db: State, user: User, evening_id: Str) -> Viewer {
  found = viewer(db, user, evening_id)
  if not found.is_host() {
    fail calls.forbidden("Only this evening's host can do that.")
  }

  found
}

// The host, for a change to their evening.
pub fn acting_host(db: State, user: User, evening_id: Str) -> Viewer {
  found = host(db, user, evening_id)
  check_not_ended(found.evening)
  found
}

// A taster, for a guess.
pub fn taster(db: State, user: User, evening_id: Str) -> Viewer {
  found = viewer(db, user, evening_id)
  if found.is_host() {
    fail calls.forbidden("You know the answers, so you can't guess.")
  }

  check_not_ended(found.evening)
  found
}

// A taster, for a change to their own seat.
pub fn seat_holder(db: State, user: User, evening_id: Str) -> Viewer {
  found = viewer(db, user, evening_id)
  if found.is_host() {
    fail calls.forbidden("You're the host, so you don't have a seat.")
  }

  found
}

pub fn check_not_ended(evening: Evening) {
  if evening.phase is :finished { fail calls.invalid("This evening has ended.") }
}

// The user, as a viewer of each evening that they host or have a seat at.
pub fn evenings_of(db: State, user: User) -> List<Viewer> {
  claim if succeeds {
    every found in result {
      facts.attends(db, user.id, found.evening_id)
        and found.is_host() == facts.hosts(db, user.id, found.evening_id)
    }
  }

  hosted = db.evenings.all_with_key(it => it.host, user.id).keys()
  joined = db.seats.all_with_key(it => it.taster, user.id).keys().map(key => key.0)
  as_guest = db.guest_seats
    .all_with_key(it => it.user, user.id)
    .keys()
    .map(key => key.0)
    .filter(id => db.seats.get((id, db.taster_id(id, user.id))) == some(:seated))
  (hosted + joined + as_guest).map(id => viewer(db, user, id))
}

pub fn check_not_removed(db: State, evening_id: Str, user_id: Str) {
  if db.seats.get((evening_id, db.taster_id(evening_id, user_id))) == some(:removed) {
    fail calls.forbidden(removed_message)
  }
}

pub fn check_has_account(db: State, user: User) {
  if not db.has_account(user.id) { fail calls.forbidden("You need an account for that.") }
}

pub fn check_is_guest(db: State, user: User) {
  if db.has_account(user.id) {
    fail calls.forbidden("That's for guests, and you have an account.")
  }
}

// ## Secrets
// A claim in main.stet says that no other code can look inside these rows.

// Returns what's in a bottle, or none if the viewer may not know that yet.
pub fn wine(db: State, viewer: Viewer, number: Int) -> Wine? {
  claim if result is not none {
    viewer.evening.host_id == viewer.user_id
      or db.bottles.row((viewer.evening_id, number))?.stage == some(:revealed)
  }

  // Whoever may know it is given it.
  claim if viewer.evening.host_id == viewer.user_id
      or facts.is_revealed(db, viewer.evening_id, number) {
    result == facts.wine(db, viewer.evening_id, number)
  }

  if not viewer.is_host() and not is_revealed(db, viewer, number) { return none }
  stored = try db.wines.get((viewer.evening_id, number))
  stored.read(private_rows.read_as(stored.owner))
}

// Returns a taster's guess, or none if they made none or the viewer may not know it yet.
pub fn guess(db: State, viewer: Viewer, number: Int, taster_id: Str) -> Guess? {
  claim if result is not none {
    taster_id == viewer.taster_id
      or db.bottles.row((viewer.evening_id, number))?.stage == some(:revealed)
  }

  // Whoever may know it is given it.
  claim if taster_id == viewer.taster_id or facts.is_revealed(db, viewer.evening_id, number) {
    result == facts.guess(db, viewer.evening_id, number, taster_id)
  }

  if taster_id != viewer.taster_id and not is_revealed(db, viewer, number) { return none }
  stored = try db.guesses.get((viewer.evening_id, number, taster_id))
  stored.read(private_rows.read_as(taster_id))
}

fn is_revealed(db: State, viewer: Viewer, number: Int) -> Bool {
  db.bottles.get((viewer.evening_id, number))?.stage == some(:revealed)
}
