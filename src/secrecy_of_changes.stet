// Proves that a mutation tells its caller nothing about anyone else's secrets, in the way that
// secrecy.stet does for queries. Nothing calls this code.
//
// These proofs only cover the mutations that they name, so add each new one.
import calls { Edit, Seen }
import server/backend { Now, Tx, User }
import ../share/names { PlaceName, UserName }
import ../share/tree { Place }
import ./cellar
import ./cellar { Contents, Record }
import ./door
import ./evenings
import ./evenings { Details }
import ./facts
import ./guessing
import ./new_accounts
import ./places
import ./planting
import ./seat_keys
import ./seat_names
import ./seats
import ./secrecy { alike_to, outcome }
import ./serving
import ./state { BottleNumber, Remark, Seat, State }

// Whether the caller gets the same reply from both States, and still can't tell them apart after
// it.
fn agree<T, E>(
  a: State,
  b: State,
  user: User,
  change: fn(edit State) -> T fails E,
) -> ProofOnly<Bool> {
  var after_a = copy a, after_b = copy b

  // allow(lost-edit): the copies are only compared.
  (first, second) = (outcome(() => change(edit after_a)), outcome(() => change(edit after_b)))
  proof_only(
    identical(first, second) and (first is :refused(_) or alike_to(user.id, after_a, after_b))
  )
}

pub fn joining_tells_no_secrets(
  a: State,
  b: State,
  user: User,
  now: Now,
  code: Text,
  name: UserName?,
) -> ProofOnly<Bool> fails nothing {
  proved require alike_to(user.id, a, b)
  claim result

  agree(a, b, user, db => seats.join(user, now, edit db, code, name))
}

pub fn sitting_down_tells_no_secrets(
  a: State,
  b: State,
  user: User,
  now: Moment,
  knock: door.Knock,
) -> ProofOnly<Bool> fails nothing {
  proved require alike_to(user.id, a, b)

  // Any guesses under the id that their new seat gets count as their own.
  proved require every key: (Text, Int, Text) {
    if key.2 == door.new_taster_id(user.id) { identical(a.guesses.row(key), b.guesses.row(key)) }
  }

  claim result

  agree(a, b, user, db => door.seat_guest(edit db, user, now, knock))
}

pub fn knocking_tells_no_secrets(
  a: State,
  b: State,
  user: User,
  now: Moment,
  knock: door.Knock,
) -> ProofOnly<Bool> fails nothing {
  proved require alike_to(user.id, a, b)
  claim result

  agree(a, b, user, db => door.would_seat_guest(edit db, now, knock))
}

// Using a key is left out, since it's meant to give its holder that seat's guesses.
pub type GuestsChange = set_key(key_hash: Text) | note_written(key: Text) | stay_on(name: UserName)

pub fn a_guests_change_tells_no_secrets(
  a: State,
  b: State,
  user: User,
  change: GuestsChange,
) -> ProofOnly<Bool> fails nothing {
  proved require alike_to(user.id, a, b)
  claim result

  match change {
    :set_key(key_hash) => agree(a, b, user, db => seat_keys.set_key(edit db, user, key_hash))
    :note_written(key) => agree(a, b, user, db => seat_keys.note_written(user, edit db, key))
    :stay_on(name) => agree(a, b, user, db => new_accounts.stay_on(edit db, user.id, name))
  }
}

pub type TastersChange =
  | rename_seat(Edit<UserName>)
  | guess(number: BottleNumber, place_id: Text, remark: Remark)

pub fn a_tasters_change_tells_no_secrets(
  a: State,
  b: State,
  user: User,
  id: Text,
  change: TastersChange,
) -> ProofOnly<Bool> fails nothing {
  proved require alike_to(user.id, a, b)
  claim result

  match change {
    :rename_seat(name) => agree(a, b, user, db => seat_names.rename(user, edit db, id, name))
    :guess(number, place_id, remark) =>
      agree(a, b, user, db => guessing.guess(user, edit db, id, number, place_id, remark))
  }
}

pub type BottleChange =
  | add(BottleNumber, Contents)
  | correct(BottleNumber, Edit<Contents>)
  | remove(Seen<Record>)
  | pour(Seen<Record>)
  | set_aside(Seen<Record>)

pub fn changing_a_bottle_tells_no_secrets(
  a: State,
  b: State,
  user: User,
  id: Text,
  change: BottleChange,
) -> ProofOnly<Bool> fails nothing {
  proved require alike_to(user.id, a, b)
  claim result

  match change {
    :add(number, contents) =>
      agree(a, b, user, db => cellar.add(user, edit db, id, number, contents))
    :correct(number, contents) =>
      agree(a, b, user, db => cellar.correct(user, edit db, id, number, contents))
    :remove(seen) => agree(a, b, user, db => cellar.remove(user, edit db, id, seen))
    :pour(seen) => agree(a, b, user, db => serving.pour(user, edit db, id, seen))
    :set_aside(seen) => agree(a, b, user, db => serving.set_aside(user, edit db, id, seen))
  }
}

pub type EveningChange =
  | details(Edit<Details>)
  | finish
  | rename_place(place_id: Text, name: Edit<PlaceName>)
  | set_seat(taster_id: Text, seat: Seat)
  | set_door(is_closed: Bool)
  | set_accounts_only(is_on: Bool)

pub fn changing_an_evening_tells_no_secrets(
  a: State,
  b: State,
  user: User,
  id: Text,
  change: EveningChange,
) -> ProofOnly<Bool> fails nothing {
  proved require alike_to(user.id, a, b)
  claim result

  match change {
    :details(details) => agree(a, b, user, db => evenings.change(user, edit db, id, details))
    :finish => agree(a, b, user, db => evenings.finish(user, edit db, id))
    :rename_place(place_id, name) =>
      agree(a, b, user, db => places.rename(user, edit db, id, place_id, name))
    :set_seat(taster_id, seat) =>
      agree(a, b, user, db => seats.set_seat(user, edit db, id, taster_id, seat))
    :set_door(is_closed) => agree(a, b, user, db => seats.set_door(user, edit db, id, is_closed))
    :set_accounts_only(is_on) =>
      agree(a, b, user, db => seats.set_accounts_only(user, edit db, id, is_on))
  }
}

// A reveal is meant to tell its host the guesses. The rest of these loop over rows or draw ids, and
// the prover can't compare two runs of that. So what their host learns is left to secrets.tests.
pub type HostsChange =
  | reveal_bottle(Seen<Record>)
  | delete(Seen<Details>)
  | add_place(parent_id: Text?, name: PlaceName)
  | remove_place(place_id: Text, seen: Seen<List<Place>>)
  | copy_tree(source_id: Text)
  | use_classic_map

pub fn refusing_a_hosts_change_tells_no_secrets(
  a: State,
  b: State,
  user: User,
  edit tx: Tx,
  id: Text,
  change: HostsChange,
) -> ProofOnly<Bool> fails nothing {
  proved require alike_to(user.id, a, b) and not facts.hosts(a, user.id, id)
  claim result

  match change {
    :reveal_bottle(seen) => agree(a, b, user, db => serving.reveal_bottle(user, edit db, id, seen))
    :delete(seen) => agree(a, b, user, db => evenings.delete(user, edit db, id, seen))
    :add_place(parent_id, name) =>
      agree(a, b, user, db => places.add(user, edit db, edit tx, id, parent_id, name))
    :remove_place(place_id, seen) =>
      agree(a, b, user, db => places.remove(user, edit db, id, place_id, seen))
    :copy_tree(source_id) =>
      agree(a, b, user, db => planting.copy_tree(user, edit db, id, source_id))
    :use_classic_map =>
      agree(a, b, user, db => planting.use_classic_map(user, edit db, edit tx, id))
  }
}
