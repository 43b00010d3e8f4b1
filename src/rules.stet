// The tests behind `State.rules`. Each is given the state before and after a change, and says
// whether the change is allowed.
import server/saved_state { Tx }
import ./roles { Role }
import ./state { GuestSeat, Phase, State }
import ../share/typed_text

// A host names the people whom they invite.
pub fn own_name(before: State, after: State, tx: Tx) -> Bool {
  tx.role >= Role.host.rank()
    or after.names.all_changes(before.names, (user_id, _, _) => user_id == tx.user_id)
}

pub fn own_evenings(before: State, after: State, tx: Tx) -> Bool {
  after.evenings.all_changes(before.evenings, (_, was, now) => {
    could_change = if was is some(evening) {
      evening.host_id == tx.user_id
    } else {
      tx.role >= Role.host.rank()
    }

    could_change and (now is none or now?.host_id == tx.user_id)
  })
}

fn hosts(db: State, tx: Tx, evening_id: Str) -> Bool {
  db.evenings.get(evening_id)?.host_id == tx.user_id
}

pub fn own_seats(before: State, after: State, tx: Tx) -> Bool {
  after.seats.all_changes(before.seats, ((evening_id, taster_id), was, _) => {
    if was is none {
      taster_id == after.taster_id(evening_id, tx.user_id) and not hosts(before, tx, evening_id)
    } else {
      hosts(before, tx, evening_id)
    }
  })
}

pub fn closed_doors_hold(before: State, after: State) -> Bool {
  after.seats.all_changes(before.seats, ((evening_id, _), was, _) => {
    was is not none or before.evenings.get(evening_id)?.is_door_closed == false
  })
}

pub fn accounts_only_holds(before: State, after: State, tx: Tx) -> Bool {
  after.seats.all_changes(before.seats, ((evening_id, _), was, _) => {
    was is not none
      or before.has_account(tx.user_id)
      or before.evenings.get(evening_id)?.is_accounts_only == false
  })
}

pub fn guests_have_one_seat(before: State, after: State, tx: Tx) -> Bool {
  after.seats.all_changes(before.seats, ((evening_id, _), was, _) => {
    was is not none
      or before.has_account(tx.user_id)
      or (before.guest_evening(tx.user_id) is none
        and after.guest_seats.has((evening_id, tx.user_id)))
  })
}

// These rows say whose seat is whose, so the other rules about seats and guesses rest on this one.
pub fn guests_keep_their_seats(before: State, after: State, tx: Tx) -> Bool {
  after.guest_seats.all_changes(before.guest_seats, ((evening_id, user_id), was, now) => {
    match (was, now) {
      (some(earlier), some(later)) => user_id == tx.user_id and later.taster_id == earlier.taster_id
      (none, some(taken)) => user_id == tx.user_id
        and not before.has_account(user_id)
        and (is_new(before, after, (evening_id, taken.taster_id))
          or was_keyed(before, evening_id, taken))
      (some(left), none) => not after.seats.has((evening_id, left.taster_id))
        or (left.key_hash is not none
          and after.guest_seats.get((evening_id, tx.user_id)) == left.with_key_written())
      (none, none) => true
    }
  })
}

fn is_new(before: State, after: State, seat: (Text, Text)) -> Bool {
  not before.seats.has(seat) and after.seats.has(seat)
}

// No two rows can have the same key, so whoever had this one has to lose it in the same change.
fn was_keyed(before: State, evening_id: Str, seat: GuestSeat) -> Bool {
  key_hash = seat.key_hash else return false
  (key, earlier) = before.guest_seats.find(it => it.key, key_hash) else return false
  key.0 == evening_id and earlier.with_key_written() == seat and not before.has_account(key.1)
}

pub fn seat_names_differ(before: State, after: State) -> Bool {
  after.seat_names.all_changes(before.seat_names, ((evening_id, _), _, now) => {
    reading = typed_text.name_key(now else return true)
    after.seat_names.count_by(it => it.reading, (evening_id, reading)) <= 1
  })
}

pub fn seat_names_stand(before: State, after: State, tx: Tx) -> Bool {
  new_seats_have_names = after.seats.all_changes(before.seats, (key, was, _) => {
    was is not none or after.seat_names.has(key)
  })

  // A seat that an earlier release saved gets its first name late, even once its evening has ended.
  names_stay = after.seat_names.all_changes(before.seat_names, (key, was, now) => {
    was is none
      or (has_not_begun(before, after, key.0)
        and if now is none {
          not after.seats.has(key)
        } else {
          key.1 == before.taster_id(key.0, tx.user_id)
        })
  })

  new_seats_have_names and names_stay
}

pub fn host_builds_tree(before: State, after: State, tx: Tx) -> Bool {
  after.places.all_changes(before.places, ((evening_id, _), was, now) => {
    hosts(before, tx, evening_id) and (was is none or now is none or was?.trail == now?.trail)
  })
}

pub fn host_keeps_cellar(before: State, after: State, tx: Tx) -> Bool {
  after.bottles.all_changes(
    before.bottles,
    ((evening_id, _), _, _) => hosts(before, tx, evening_id),
  )
    and after.wines.all_changes(
      before.wines,
      ((evening_id, _), _, _) => hosts(before, tx, evening_id),
    )
}

pub fn stages_in_order(before: State, after: State) -> Bool {
  after.bottles.all_changes(before.bottles, ((evening_id, _), was, now) => {
    match (was?.stage, now?.stage) {
      (none, some(:waiting)) | (some(:waiting), none) => true
      (some(:waiting), some(:poured)) => phase_of(after, evening_id) == some(:tasting)
      (some(:poured), some(:revealed) | some(:set_aside)) => true
      else => false
    }
  })
}

fn phase_of(db: State, evening_id: Str) -> Phase? { db.evenings.get(evening_id)?.phase }

// This is false for the change that begins the evening.
fn has_not_begun(before: State, after: State, evening_id: Str) -> Bool {
  phase_of(before, evening_id) == some(:preparing)
    and phase_of(after, evening_id) is none | some(:preparing)
}

// This covers the change that begins the evening too.
pub fn terms_stand(before: State, after: State) -> Bool {
  evenings_stay = after.evenings.all_changes(before.evenings, (_, was, now) => {
    earlier = was else return true
    later = now else return earlier.phase is :preparing
    if later.phase is :preparing {
      earlier.phase is :preparing
    } else {
      later.stakes == earlier.stakes
    }
  })

  // A guess or an origin is saved as its places' ids, so it says whatever they're called.
  places_stay = after.places.all_changes(before.places, ((evening_id, _), was, _) => {
    was is none or has_not_begun(before, after, evening_id)
  })

  evenings_stay and places_stay
}

pub fn own_guesses(before: State, after: State, tx: Tx) -> Bool {
  after.guesses.all_changes(before.guesses, ((evening_id, _, taster_id), _, _) => {
    taster_id == before.taster_id(evening_id, tx.user_id)
      and before.seats.get((evening_id, taster_id)) == some(:seated)
      and not hosts(before, tx, evening_id)
  })
}

pub fn guesses_in_time(before: State, after: State) -> Bool {
  after.guesses.all_changes(before.guesses, ((evening_id, number, _), _, _) => {
    before.bottles.get((evening_id, number))?.stage == some(:poured)
  })
}

// This covers the reveal itself, so what's revealed is the origin that was recorded before it.
pub fn revealed_wines_stay(before: State, after: State) -> Bool {
  after.wines.all_changes(before.wines, (key, _, _) => {
    before.bottles.get(key)?.stage != some(:revealed)
      and after.bottles.get(key)?.stage != some(:revealed)
  })
}

pub fn endings_are_final(before: State, after: State) -> Bool {
  after.evenings.all_changes(before.evenings, (id, _, _) => is_open(before, id))
    and after.seats.all_changes(before.seats, (key, _, _) => is_open(before, key.0))
    and after.places.all_changes(before.places, (key, _, _) => is_open(before, key.0))
    and after.bottles.all_changes(before.bottles, (key, _, _) => is_open(before, key.0))
    and after.wines.all_changes(before.wines, (key, _, _) => is_open(before, key.0))
    and after.guesses.all_changes(before.guesses, (key, _, _) => is_open(before, key.0))
}

fn is_open(db: State, evening_id: Str) -> Bool { phase_of(db, evening_id) != some(:finished) }
