// Proves that no query gives away an origin, a label or a guess before its reveal. Each function
// asks the same thing of two States that differ only in such secrets, and claims that the replies
// are identical, as are any refusals. Nothing calls this code.
//
// These proofs only cover the queries that they name, so add each new one.
import server/backend { User }
import ./access
import ./access { Viewer }
import ./evenings
import ./facts
import ./flight
import ./guessing
import ./guests
import ./places
import ./results
import ./room
import ./seats
import ./standings
import ./state { BottleNumber, State }

// Whether the two differ only in the wines and guesses of bottles that haven't been revealed. Who
// has guessed is no secret, so that's the same in both.
pub spec fn alike_in_public(a: State, b: State) -> Bool {
  identical(b, State { ..a, wines: b.wines, guesses: b.guesses })
    and (every key: (Text, Int) {
      if facts.is_revealed(a, key.0, key.1) { identical(a.wines.row(key), b.wines.row(key)) }
    })
    and every key: (Text, Int, Text) {
      if facts.is_revealed(a, key.0, key.1) {
        identical(a.guesses.row(key), b.guesses.row(key))
      } else {
        (a.guesses.row(key) is none) == (b.guesses.row(key) is none)
      }
    }
}

// Whether they also have the same wines at the user's own evenings, and the same guesses by them.
pub spec fn alike_to(user_id: Str, a: State, b: State) -> Bool {
  alike_in_public(a, b)
    and (every key: (Text, Int) {
      if facts.hosts(a, user_id, key.0) { identical(a.wines.row(key), b.wines.row(key)) }
    })
    and every key: (Text, Int, Text) {
      if key.2 == facts.taster_of(a, user_id, key.0) {
        identical(a.guesses.row(key), b.guesses.row(key))
      }
    }
}

pub type Outcome<T, E> = replied(T) | refused(E)

pub fn outcome<T, E>(call: fn() -> T fails E) -> Outcome<T, E> {
  :replied(call() catch failure { return :refused(failure) })
}

fn agree<T, E>(a: State, b: State, ask: fn(State) -> T fails E) -> ProofOnly<Bool> {
  (first, second) = (outcome(() => ask(a)), outcome(() => ask(b)))
  proof_only(identical(first, second))
}

// ## What anyone may be shown
// These replies don't even depend on the caller's own secrets, so they're safe on the big screen,
// which calls as the host.

pub fn the_big_screen_has_no_secrets(a: State, b: State, user: User, id: Text) -> ProofOnly<Bool>
    fails nothing {
  proved require alike_in_public(a, b)
  claim result

  if outcome(() => access.viewer(a, user, id)) is :replied(viewer) {
    proof glasses_agree(a, b, viewer)
    proof results_so_far_agree(a, b, viewer)
    proof standings_agree(a, b, viewer)
  }

  agree(a, b, db => room.now(user, db, id))
}

pub fn the_standings_have_no_secrets(a: State, b: State, user: User, id: Text) -> ProofOnly<Bool>
    fails nothing {
  proved require alike_in_public(a, b)
  claim result

  if outcome(() => access.viewer(a, user, id)) is :replied(viewer) {
    proof standings_agree(a, b, viewer)
  }

  agree(a, b, db => standings.table_for(user, db, id))
}

pub type Query =
  | outcome_of(BottleNumber)
  | tree
  | taster_list
  | summary
  | summary_as_host
  | my_evenings
  | who
  | own_seat

pub fn other_queries_have_no_secrets(
  a: State,
  b: State,
  user: User,
  id: Text,
  asked: Query,
) -> ProofOnly<Bool> fails nothing {
  proved require alike_in_public(a, b)
  claim result

  match asked {
    :outcome_of(number) => agree(a, b, db => results.one(user, db, id, number))
    :tree => agree(a, b, db => places.list(user, db, id))
    :taster_list => agree(a, b, db => seats.guest_list(user, db, id))
    :summary => agree(a, b, db => evenings.summary(user, db, id))
    :summary_as_host => agree(a, b, db => evenings.as_host(user, db, id))
    :my_evenings => agree(a, b, db => evenings.mine(user, db))
    :who => agree(a, b, db => guests.who(user, db))
    :own_seat => agree(a, b, db => guests.own_seat(user, db))
  }
}

// ## What has the caller's own secrets

pub fn a_bottle_has_nobody_elses_secrets(
  a: State,
  b: State,
  user: User,
  id: Text,
  number: BottleNumber,
) -> ProofOnly<Bool> fails nothing {
  proved require alike_to(user.id, a, b)
  claim result

  if outcome(() => access.viewer(a, user, id)) is :replied(viewer) {
    proof roll_calls_agree(a, b, viewer, number)
    proof results_agree(a, b, viewer, number)
  }

  agree(a, b, db => flight.one(user, db, id, number))
}

pub fn the_flight_has_nobody_elses_secrets(
  a: State,
  b: State,
  user: User,
  id: Text,
) -> ProofOnly<Bool> fails nothing {
  proved require alike_to(user.id, a, b)
  claim result

  if outcome(() => access.viewer(a, user, id)) is :replied(viewer) {
    proof flights_agree(a, b, viewer)
  }

  agree(a, b, db => flight.list(user, db, id))
}

// ## Lemmas
// The prover compares two lists item by item, so each function that makes one needs a lemma.

proof fn roll_calls_agree(a: State, b: State, viewer: Viewer, number: Int) {
  require alike_in_public(a, b)
  claim if guessing.roll_call(a, viewer, number) returns first
      and guessing.roll_call(b, viewer, number) returns second {
    identical(first, second)
  }
}

proof fn results_agree(a: State, b: State, viewer: Viewer, number: Int) {
  require alike_in_public(a, b)
  claim if results.of_bottle(a, viewer, number) returns first
      and results.of_bottle(b, viewer, number) returns second {
    identical(first, second)
  }
}

proof fn results_so_far_agree(a: State, b: State, viewer: Viewer) {
  require alike_in_public(a, b)
  claim if results.so_far(a, viewer) returns first and results.so_far(b, viewer) returns second {
    identical(first, second)
  }

  prove every n: Int {
    if results.of_bottle(a, viewer, n) returns first
        and results.of_bottle(b, viewer, n) returns second {
      identical(first, second)
    }
  } by {
    results_agree(a, b, viewer, n)
  }
}

proof fn standings_agree(a: State, b: State, viewer: Viewer) {
  require alike_in_public(a, b)
  claim if standings.of_evening(a, viewer) returns first
      and standings.of_evening(b, viewer) returns second {
    identical(first, second)
  }

  results_so_far_agree(a, b, viewer)
}

proof fn glasses_agree(a: State, b: State, viewer: Viewer) {
  require alike_in_public(a, b)
  claim if room.glasses(a, viewer) returns first and room.glasses(b, viewer) returns second {
    identical(first, second)
  }

  prove every n: Int {
    if guessing.roll_call(a, viewer, n) returns first
        and guessing.roll_call(b, viewer, n) returns second {
      identical(first, second)
    }
  } by {
    roll_calls_agree(a, b, viewer, n)
  }
}

proof fn flights_agree(a: State, b: State, viewer: Viewer) {
  require alike_to(viewer.user_id, a, b)
    and a.evenings.row(viewer.evening_id) == some(viewer.evening)
    and viewer.taster_id == facts.taster_of(a, viewer.user_id, viewer.evening_id)
  claim if flight.show_all(a, viewer) returns first and flight.show_all(b, viewer) returns second {
    identical(first, second)
  }

  prove every n: Int {
    if guessing.roll_call(a, viewer, n) returns first
        and guessing.roll_call(b, viewer, n) returns second {
      identical(first, second)
    }
  } by {
    roll_calls_agree(a, b, viewer, n)
  }

  prove every n: Int {
    if results.of_bottle(a, viewer, n) returns first
        and results.of_bottle(b, viewer, n) returns second {
      identical(first, second)
    }
  } by {
    results_agree(a, b, viewer, n)
  }
}
