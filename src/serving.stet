// What the host does with a bottle during the evening.
import calls { Seen }
import server/backend { User }
import ./access
import ./cellar
import ./cellar { Record }
import ./facts
import ./state { Bottle, Stage, State }

// Opens a bottle to guesses. The first one begins the evening.
export mutation pour(user: User, edit db: State, evening_id: Text, seen: Seen<Record>) {
  claim succeeds == may_move(old db, user, evening_id, seen.value, :waiting)
  claim if succeeds {
    has_moved(old db, db, (evening_id, seen.value.number), :poured)
  }

  host = access.acting_host(db, user, evening_id)
  number = seen.value.number
  check_stage(number, cellar.bottle_as_seen(db, host, seen), :waiting)
  db.bottles.put((evening_id, number), Bottle { stage: :poured })
  _ = db.evenings.update(evening_id, evening => { evening.phase = :tasting })
}

// Closes a bottle to guesses, and shows everyone its origin.
export mutation reveal_bottle(user: User, edit db: State, evening_id: Text, seen: Seen<Record>) {
  claim succeeds == may_move(old db, user, evening_id, seen.value, :poured)
  claim if succeeds {
    has_moved(old db, db, (evening_id, seen.value.number), :revealed)
  }

  host = access.acting_host(db, user, evening_id)
  number = seen.value.number
  check_stage(number, cellar.bottle_as_seen(db, host, seen), :poured)
  reveals_before = db.bottles.all().under(evening_id).values().count(it => it.stage is :revealed)
  db.bottles.put((evening_id, number), Bottle { stage: :revealed, reveals_before })
}

// Takes a faulty bottle out of the contest. It's never revealed, and scores nothing.
export mutation set_aside(user: User, edit db: State, evening_id: Text, seen: Seen<Record>) {
  claim succeeds == may_move(old db, user, evening_id, seen.value, :poured)
  claim if succeeds {
    has_moved(old db, db, (evening_id, seen.value.number), :set_aside)
  }

  host = access.acting_host(db, user, evening_id)
  number = seen.value.number
  check_stage(number, cellar.bottle_as_seen(db, host, seen), :poured)
  db.bottles.put((evening_id, number), Bottle { stage: :set_aside })
}

// The store's rules would all hold if these mutations refused everyone, so their claims say exactly
// when each succeeds.
spec fn may_move(db: State, user: User, evening_id: Str, seen: Record, stage: Stage) -> Bool {
  facts.is_in_charge(db, user.id, evening_id)
    and facts.stage(db, evening_id, seen.number) == some(stage)
    and cellar.is_up_to_date(db, evening_id, seen)
}

// The bottle is at this stage, and no other bottle, origin, guess or seat has changed.
spec fn has_moved(before: State, after: State, key: (Text, Int), stage: Stage) -> Bool {
  after.bottles.row(key)?.stage == some(stage)
    and after.bottles.differs_only_at(before.bottles, key)
    and identical(after, State { ..before, bottles: after.bottles, evenings: after.evenings })
}

fn check_stage(number: Int, bottle: Bottle, needed: Stage) {
  if bottle.stage != needed {
    fail calls.invalid("Bottle {number} {describe(bottle.stage)}.")
  }
}

table describe(stage: Stage) -> Str {
  :waiting   => "hasn't been poured yet"
  :poured    => "has already been poured"
  :revealed  => "has already been revealed"
  :set_aside => "has been set aside"
}
