// Planning, listing and ending evenings.
import calls { Edit, Seen }
import time
import server/backend { After, Staff, Tx, User }
import ../share/names { UserName }
import ../share/scoring { Stakes }
import ./access
import ./access { Viewer }
import ./account
import ./door_code
import ./facts
import ./seats
import ./state { Evening, Phase, State, Title }

// What the host chooses for an evening.
pub data Details { title: Title, date: time.Date, stakes: Stakes }

pub data Summary {
  key id: Text,
  details: Details,
  phase: Phase,
  host: Text,
  is_host: Bool,
  taster_count: Int,
  is_door_closed: Bool,
  is_accounts_only: Bool,
  code: Text?,           // Only the host is given this.
  seat_name: UserName?,  // The viewer's own, so the host has none.
}

fn Details.new(evening: Evening) -> Details {
  Details { title: evening.title, date: evening.date, stakes: evening.stakes }
}

fn Summary.new(db: State, viewer: Viewer) -> Summary {
  Summary {
    id: viewer.evening_id,
    details: Details(viewer.evening),
    phase: viewer.evening.phase,
    host: account.name_of(db, viewer.evening.host_id),
    is_host: viewer.is_host(),
    taster_count: seats.seated(db, viewer).size,
    is_door_closed: viewer.evening.is_door_closed,
    is_accounts_only: viewer.evening.is_accounts_only,
    code: if viewer.is_host() { viewer.evening.code } else { none },
    seat_name: db.seat_names.get((viewer.evening_id, viewer.taster_id)),
  }
}

// Lists the user's evenings, with the latest first.
export query mine(user: User, db: State) -> List<Summary> {
  claim if succeeds {
    every listed in result {
      facts.attends(db, user.id, listed.id)
        and (listed.code is not none) == facts.hosts(db, user.id, listed.id)
    }
  }

  summaries = access.evenings_of(db, user).map(viewer => Summary(db, viewer))
  summaries.sorted_by(summary => summary.details.date).reversed()
}

export query summary(user: User, db: State, evening_id: Text) -> Summary {
  claim succeeds == facts.attends(db, user.id, evening_id)
  claim if succeeds {
    (result.code is not none) == facts.hosts(db, user.id, evening_id)
  }

  Summary(db, access.viewer(db, user, evening_id))
}

// The same for the host's own screens, which a taster is refused.
export query as_host(user: User, db: State, evening_id: Text) -> Summary {
  claim succeeds == facts.hosts(db, user.id, evening_id)

  Summary(db, access.host(db, user, evening_id))
}

// Returns the new evening's id. A transaction can't draw random numbers, so the code is drawn here
// and Plan's `save` is the transaction.
export mutation plan(_: Staff, details: Details) -> After<Plan, Text> {
  After(Plan { details, code: door_code.random() })
}

data Plan { details: Details, code: Text }

Plan is backend.Change {
  fn save(self, _: Staff, edit db: State, edit tx: Tx) -> Text {
    if db.evenings.find(it => it.code, @code) is not none {
      fail calls.invalid("The door code that was drawn is already in use. Please try again.")
    }

    id = tx.new_id()
    Details { title, date, stakes } = @details
    db.evenings.insert(id, Evening {
      host_id: tx.user_id,
      title,
      date,
      stakes,
      code: @code,
      is_accounts_only: false,
    })

    id
  }
}

export mutation change(
  user: User,
  edit db: State,
  evening_id: Text,
  details: Edit<Details>,
) -> Details {
  saved = access.acting_host(db, user, evening_id).evening
  Details { title, date, stakes } = details.over(Details(saved))
  if stakes != saved.stakes and saved.phase is not :preparing {
    fail calls.invalid("The tasting has begun, so the stakes can't be changed.")
  }

  changed = Evening { ..saved, title, date, stakes }
  db.evenings.put(evening_id, changed)
  Details(changed)
}

export mutation finish(user: User, edit db: State, evening_id: Text) {
  // The guesses on a bottle that was still being tasted would never be scored.
  claim succeeds
    == (facts.hosts(old db, user.id, evening_id)
      and old db.evenings.row(evening_id)?.phase == some(:tasting)
      and every number: Int { facts.stage(old db, evening_id, number) != some(:poured) })

  saved = access.acting_host(db, user, evening_id).evening
  if saved.phase is :preparing { fail calls.invalid("The tasting hasn't begun yet.") }
  if first_poured(db, evening_id) is some(number) {
    fail calls.invalid("Bottle {number} is still being tasted. Reveal it or set it aside first.")
  }

  db.evenings.put(evening_id, Evening { ..saved, phase: :finished })
}

fn first_poured(db: State, evening_id: Str) -> Int? {
  claim if result is some(number) { facts.stage(db, evening_id, number) == some(:poured) }

  bottles = db.bottles.all().under(evening_id).to_list()
  bottles.first_where(((_, bottle)) => bottle.stage is :poured).map(((key, _)) => key.1)
}

// There are no guesses to remove, since no bottle has been poured.
export mutation delete(user: User, edit db: State, evening_id: Text, seen: Seen<Details>) {
  saved = access.acting_host(db, user, evening_id).evening
  too_late = calls.invalid("The tasting has begun, so the evening can't be deleted.")
  if saved.phase is not :preparing { fail too_late }
  seen.check_unchanged(Details(saved))
  db.evenings.remove(evening_id)
  _ = db.seats.remove_range(:under(evening_id))
  _ = db.seat_names.remove_range(:under(evening_id))
  _ = db.guest_seats.remove_range(:under(evening_id))
  _ = db.places.remove_range(:under(evening_id))
  for key in db.bottles.keys_in(:under(evening_id)) {
    // This loop only touches those of this evening's bottles that haven't been poured.
    invariant every other: (Text, Int) {
      (db.bottles.row(other) == old db.bottles.row(other)
          and db.wines.row(other) == old db.wines.row(other))
        or (other.0 == evening_id
          and old db.bottles.row(other)?.stage == some(:waiting)
          and db.bottles.row(other) is none)
    }

    if db.bottles.get(key)?.stage != some(:waiting) { fail too_late }
    db.bottles.remove(key)
    db.wines.remove(key)
  }
}
