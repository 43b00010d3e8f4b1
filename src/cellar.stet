// Where the host records what's in each numbered bottle.
import calls { Edit, Seen }
import server/backend { User }
import server/private_rows { Private }
import ./access
import ./access { Viewer }
import ./facts
import ./places
import ./state { Bottle, BottleNumber, Label, State, Wine }

// A wine as the host's form has it.
pub data Contents { place_id: Text?, label: Label }

// A bottle as the host saw it when they decided what to do with it.
pub data Record { number: BottleNumber, contents: Contents }

pub fn Contents.new(wine: Wine) -> Contents {
  Contents { place_id: wine.origin.last(), label: wine.label }
}

// Whether the bottle is recorded with this label, as coming from this place.
spec fn is_saved(db: State, evening_id: Str, number: Int, contents: Contents) -> Bool {
  facts.wine(db, evening_id, number) is some(wine)
    and contents.place_id is some(place_id)
    and some(wine.origin) == db.places.row((evening_id, place_id))?.trail
    and wine.label == contents.label
}

// Whether the host's screen has the bottle as it's saved.
pub spec fn is_up_to_date(db: State, evening_id: Str, record: Record) -> Bool {
  facts.wine(db, evening_id, record.number) is some(wine)
    and record.contents.place_id == wine.origin.last()
    and record.contents.label == wine.label
}

pub fn bottle(db: State, viewer: Viewer, number: Int) -> Bottle {
  db.bottles.get((viewer.evening_id, number))
    else fail calls.not_found("This evening has no bottle {number}.")
}

// Returns the bottle, unless it has been changed since the host saw it.
pub fn bottle_as_seen(db: State, host: Viewer, seen: Seen<Record>) -> Bottle {
  number = seen.value.number
  found = bottle(db, host, number)
  seen.check_unchanged(Record { number, contents: contents_of(db, host, number) })
  found
}

fn contents_of(db: State, host: Viewer, number: Int) -> Contents {
  Contents(access.wine(db, host, number) else panic("the host can see every bottle's wine"))
}

fn save_wine(edit db: State, host: Viewer, number: Int, contents: Contents) {
  place_id = contents.place_id else fail calls.invalid("Choose where the bottle comes from.")
  origin = places.saved(db, host.evening_id, place_id).trail
  db.wines.put((host.evening_id, number), Private(host.user_id, Wine {
    origin,
    label: contents.label,
  }))
}

export mutation add(
  user: User,
  edit db: State,
  evening_id: Text,
  number: BottleNumber,
  contents: Contents,
) {
  claim succeeds
    == (facts.is_in_charge(old db, user.id, evening_id)
      and old db.bottles.row((evening_id, number)) is none
      and contents.place_id is some(place_id)
      and old db.places.row((evening_id, place_id)) is not none)
  claim if succeeds {
    is_saved(db, evening_id, number, contents)
      and db.bottles.row((evening_id, number)) == some(Bottle {})
      and db.bottles.differs_only_at(old db.bottles, (evening_id, number))
      and db.wines.differs_only_at(old db.wines, (evening_id, number))
      and identical(db, State { ..old db, bottles: db.bottles, wines: db.wines })
  }

  host = access.acting_host(db, user, evening_id)
  if db.bottles.has((evening_id, number)) {
    fail calls.invalid("There's already a bottle {number}.", field: "number")
  }

  db.bottles.insert((evening_id, number), Bottle {})
  save_wine(edit db, host, number, contents)
}

export mutation correct(
  user: User,
  edit db: State,
  evening_id: Text,
  number: BottleNumber,
  change: Edit<Contents>,
) -> Contents {
  claim if succeeds {
    facts.wine(old db, evening_id, number) is some(was)
      and result == change.over(Contents(was))
      and is_saved(db, evening_id, number, result)
      and db.wines.differs_only_at(old db.wines, (evening_id, number))
      and identical(db, State { ..old db, wines: db.wines })
  }

  host = access.acting_host(db, user, evening_id)
  match bottle(db, host, number).stage {
    :waiting | :poured => {}
    :revealed => fail calls.invalid("Bottle {number} has been revealed, so it can't be changed.")
    :set_aside => fail calls.invalid("Bottle {number} has been set aside, so it can't be changed.")
  }

  contents = change.over(contents_of(db, host, number))
  save_wine(edit db, host, number, contents)
  contents
}

export mutation remove(user: User, edit db: State, evening_id: Text, seen: Seen<Record>) {
  host = access.acting_host(db, user, evening_id)
  number = seen.value.number
  if bottle_as_seen(db, host, seen).stage is not :waiting {
    fail calls.invalid("Bottle {number} has been poured, so it can't be removed.")
  }

  db.bottles.remove((evening_id, number))
  db.wines.remove((evening_id, number))
}
