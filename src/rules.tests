// These tests break each rule on purpose. The mutations never do, so nothing else would notice if a
// rule were weakened or removed.
import time
import server/private_rows { Private }
import ../share/names { UserName }
import ../share/scoring { Stakes }
import ./state { Bottle, Evening, Guess, GuestSeat, SavedPlace, Stage, Wine }

fn evening_of(host_id: Str) -> Evening {
  date = time.date(Moment.epoch())
  Evening {
    host_id,
    title: "Harvest",
    date,
    stakes: :classic,
    code: "code of {host_id}",
    is_accounts_only: false,
  }
}

// Hana hosts the evening "e". Ann and Bo have seats at it, and Cy has been removed. Di has an
// account and no seat.
fn sample() -> State {
  var db = State {}
  db.evenings.insert("e", evening_of("hana"))
  for name in ["ann", "bo", "cy", "di", "hana"] { db.names.put(name, "Someone") }
  for name in ["ann", "bo", "cy"] { add_seat(edit db, name) }
  db.seats.put(("e", "cy"), :removed)
  db.places.insert(("e", "fr"), SavedPlace { name: "France", trail: ["fr"] })
  db.places.insert(("e", "it"), SavedPlace { name: "Italy", trail: ["it"] })
  db.bottles.insert(("e", 1), Bottle {})
  db.wines.insert(("e", 1), wine_from("fr"))
  db
}

// The same evening once it has begun, with its bottle at this stage.
fn under_way(stage: Stage) -> State {
  var db = sample()
  db.evenings.put("e", Evening { ..evening_of("hana"), phase: :tasting })
  db.bottles.put(("e", 1), Bottle { stage })
  if stage is not :waiting { force_guess(edit db, "ann", "fr") }
  db
}

fn add_seat(edit db: State, taster_id: Text) {
  db.seats.put(("e", taster_id), :seated)
  db.seat_names.put(("e", taster_id), UserName.of(taster_id) else panic("it's short"))
}

fn add_guest(edit db: State, evening_id: Text, user_id: Text, taster_id: Text) {
  db.guest_seats.put((evening_id, user_id), GuestSeat { taster_id })
  db.seats.put((evening_id, taster_id), :seated)
  db.seat_names.put((evening_id, taster_id), UserName.of(taster_id) else panic("it's short"))
}

// A bottle is being tasted, and the user "phone" has the seat of Gil, a guest. Hugo hosts "f".
fn with_guest() -> State {
  var db = under_way(:poured)
  db.evenings.insert("f", evening_of("hugo"))
  add_guest(edit db, "e", "phone", "gil")
  db
}

fn force_guess(edit db: State, taster_id: Text, country_id: Text) {
  db.guesses.put(("e", 1, taster_id), Private(taster_id, Guess { trail: [country_id], remark: "" }))
}

fn add_bottle(edit db: State, number: Int) {
  db.bottles.put(("e", number), Bottle {})
  db.wines.put(("e", number), wine_from("fr"))
}

fn remove_bottle(edit db: State, number: Int) {
  db.bottles.remove(("e", number))
  db.wines.remove(("e", number))
}

fn rename_italy(edit db: State) {
  db.places.put(("e", "it"), SavedPlace { name: "Italia", trail: ["it"] })
}

fn force_reveal(edit db: State) { db.bottles.put(("e", 1), Bottle { stage: :revealed }) }

fn wine_from(country_id: Text) -> Private<Wine> {
  Private("hana", Wine { origin: [country_id], label: "" })
}

// Hana and Hugo are hosts, and everyone else is a taster.
fn is_allowed(before: State, user_id: Str, change: fn(edit State)) -> Bool {
  role = if user_id is "hana" | "hugo" { Role.host } else { Role.taster }
  var after = copy before, tx = saved_state.fake_tx(user_id, Moment.epoch(), role.rank())
  change(edit after)
  saved_state.run_rules(before, after, edit tx)
  tx.broken_rule is none
}

test "only a host sets someone else's name" {
  expect is_allowed(sample(), each("ann", "hana"), db => db.names.put("ann", "Ann"))
  expect not is_allowed(sample(), "bo", db => db.names.put("ann", "Ann"))
}

test "only a host plans an evening, and only they change it" {
  expect is_allowed(sample(), "hugo", db => db.evenings.put("new", evening_of("hugo")))
  expect not is_allowed(sample(), "ann", db => db.evenings.put("new", evening_of("ann")))
  expect not is_allowed(sample(), "hugo", db => db.evenings.put("new", evening_of("hana")))
  expect not is_allowed(sample(), each("hugo", "hana"), db => {
    db.evenings.put("e", evening_of("hugo"))
  })

  expect not is_allowed(sample(), "hugo", db => db.evenings.remove("e"))
}

test "tasters take their own seats, and only the host removes them or lets them back" {
  expect is_allowed(sample(), "di", db => add_seat(edit db, "di"))
  expect not is_allowed(sample(), each("ann", "hana"), db => add_seat(edit db, "di"))
  expect not is_allowed(sample(), "hana", db => add_seat(edit db, "hana"))
  expect is_allowed(sample(), "hana", db => db.seats.put(("e", "cy"), :seated))
  expect not is_allowed(sample(), each("cy", "hugo"), db => db.seats.put(("e", "cy"), :seated))
  expect not is_allowed(sample(), "cy", db => db.seats.remove(("e", "cy")))
}

test "nobody gets a new seat while the door is closed" {
  is_door_closed = each(false, true)
  var before = sample()
  before.evenings.put("e", Evening { ..evening_of("hana"), is_door_closed })
  expect is_allowed(before, "di", db => add_seat(edit db, "di")) != is_door_closed
  expect is_allowed(before, "hana", db => db.seats.put(("e", "cy"), :seated))
}

test "no guest gets a new seat while the evening is for accounts only" {
  is_accounts_only = each(false, true)
  var before = sample()
  before.evenings.put("e", Evening { ..evening_of("hana"), is_accounts_only })
  expect is_allowed(before, "phone", db => add_guest(edit db, "e", "phone", "gil"))
    != is_accounts_only
  expect is_allowed(before, "di", db => add_seat(edit db, "di"))
}

test "a guest has at most one seat" {
  expect is_allowed(
    with_guest(),
    "tablet",
    db => add_guest(edit db, each("e", "f"), "tablet", "ivy"),
  )
  expect not is_allowed(with_guest(), "phone", db => add_guest(edit db, "f", "phone", "ivy"))
  expect not is_allowed(with_guest(), "tablet", db => add_seat(edit db, "tablet"))
}

test "nobody else comes to have a guest's seat" {
  for user_id in ["phone", "tablet", "ann", "hana"] {
    expect not is_allowed(with_guest(), user_id, db => {
      db.guest_seats.put(("e", user_id), GuestSeat { taster_id: "bo" })
    })

    expect not is_allowed(with_guest(), user_id, db => db.guest_seats.remove(("e", "phone")))
    expect is_allowed(with_guest(), user_id, db => force_guess(edit db, "gil", "it"))
      == (user_id == "phone")
  }

  expect not is_allowed(with_guest(), "tablet", db => add_guest(edit db, "e", "tablet", "gil"))

  // Nor does an account get a second seat that way.
  expect not is_allowed(with_guest(), "ann", db => add_guest(edit db, "e", "ann", "ivy"))
}

test "only a guest changes their key, and their seat only moves if it has one" {
  keyed = GuestSeat { taster_id: "gil", key_hash: "hash" }
  for user_id in ["phone", "ann", "hana"] {
    expect is_allowed(with_guest(), user_id, db => db.guest_seats.put(("e", "phone"), keyed))
      == (user_id == "phone")
  }

  (has_key, has_account) = (each(false, true), each(false, true))
  var before = with_guest()
  if has_key { before.guest_seats.put(("e", "phone"), keyed) }
  if has_account { before.names.put("phone", "Gilbert") }
  for seat in [keyed, GuestSeat { taster_id: "gil" }, GuestSeat { ..keyed, taster_id: "bo" }] {
    for user_id in ["tablet", "di", "hana"] {
      expect is_allowed(before, user_id, db => {
        db.guest_seats.remove(("e", "phone"))
        db.guest_seats.put(("e", user_id), seat)
      }) == (has_key and not has_account and seat == keyed and user_id == "tablet")
    }
  }
}

test "no two seats at an evening have names that read the same" {
  name: UserName = each("Dido", "ÁNN", "Cy ")
  is_free = name == "Dido"
  expect is_allowed(sample(), "bo", db => db.seat_names.put(("e", "bo"), name)) == is_free
  expect is_allowed(sample(), "di", db => {
    add_seat(edit db, "di")
    db.seat_names.put(("e", "di"), name)
  }) == is_free
}

test "a seat has a name, which only its taster changes, and only until a bottle is poured" {
  expect not is_allowed(sample(), "di", db => db.seats.put(("e", "di"), :seated))
  expect not is_allowed(sample(), each("bo", "hana"), db => db.seat_names.remove(("e", "bo")))
  for user_id in ["bo", "ann", "hana", ""] {
    expect is_allowed(sample(), user_id, db => db.seat_names.put(("e", "bo"), "Bob"))
      == (user_id == "bo")
    expect not is_allowed(under_way(:poured), user_id, db => db.seat_names.put(("e", "bo"), "Bob"))
  }

  // Nor can a seat be taken away, to come back under another name.
  expect not is_allowed(under_way(:poured), "hana", db => {
    db.seats.remove(("e", "bo"))
    db.seat_names.remove(("e", "bo"))
  })
}

test "only the host changes the tree, and no place moves" {
  expect is_allowed(sample(), "hana", db => rename_italy(edit db))
  expect not is_allowed(sample(), each("ann", "hugo"), db => rename_italy(edit db))
  expect not is_allowed(sample(), "ann", db => db.places.remove(("e", "it")))

  moved = SavedPlace { name: "Italy", trail: ["fr", "it"] }
  expect not is_allowed(sample(), "hana", db => db.places.put(("e", "it"), moved))
}

test "only the host changes a bottle, or what's in it" {
  user_id = each("hana", "hugo", "ann")
  is_host = user_id == "hana"
  expect is_allowed(sample(), user_id, db => add_bottle(edit db, 9)) == is_host
  expect is_allowed(under_way(:poured), user_id, db => force_reveal(edit db)) == is_host
  expect is_allowed(sample(), user_id, db => db.wines.put(("e", 1), wine_from("it"))) == is_host
}

test "a bottle is poured, and then revealed or set aside for good" {
  steps: List<(Stage, Stage)> = [(:waiting, :poured), (:poured, :revealed), (:poured, :set_aside)]
  for was in Stage.all {
    for now in Stage.all {
      expect is_allowed(under_way(was), "hana", db => db.bottles.put(("e", 1), Bottle {
        stage: now,
      })) == (was == now or steps.has((was, now)))
    }

    expect is_allowed(under_way(was), "hana", db => remove_bottle(edit db, 1)) == (was is :waiting)
  }

  expect not is_allowed(sample(), "hana", db => db.bottles.put(("e", 1), Bottle { stage: :poured }))
}

test "once a bottle is poured, the evening stays, and its stakes and places don't change" {
  has_begun = each(false, true)
  before = if has_begun { under_way(:poured) } else { sample() }
  expect is_allowed(before, "hana", db => rename_italy(edit db)) != has_begun
  expect is_allowed(before, "hana", db => db.places.remove(("e", "it"))) != has_begun
  expect is_allowed(before, "hana", db => db.evenings.remove("e")) != has_begun
  expect is_allowed(before, "hana", db => db.evenings.put("e", evening_of("hana"))) != has_begun
  expect is_allowed(before, "hana", db => {
    _ = db.evenings.update("e", evening => { evening.stakes = :gentle })
  }) != has_begun
}

test "only a seated taster guesses, and only in their own name" {
  before = under_way(:poured)
  for user_id in ["ann", "bo", "cy", "di", "hana"] {
    expect is_allowed(before, user_id, db => force_guess(edit db, user_id, "it"))
      == (user_id is "ann" | "bo")
  }

  expect not is_allowed(before, each("bo", "hana"), db => force_guess(edit db, "ann", "it"))
  expect not is_allowed(before, each("bo", "hana"), db => db.guesses.remove(("e", 1, "ann")))
}

test "a guess is only made or changed while its bottle is being tasted" {
  for stage in Stage.all {
    for user_id in ["ann", "bo"] {
      expect is_allowed(under_way(stage), user_id, db => force_guess(edit db, user_id, "it"))
        == (stage is :poured)
    }
  }

  expect not is_allowed(under_way(:revealed), "ann", db => db.guesses.remove(("e", 1, "ann")))
}

test "a bottle's origin doesn't change once it's revealed" {
  for stage in Stage.all {
    expect is_allowed(under_way(stage), "hana", db => db.wines.put(("e", 1), wine_from("it")))
      == (stage is not :revealed)
  }

  expect not is_allowed(under_way(:revealed), "hana", db => db.wines.remove(("e", 1)))
}

test "the change that reveals a bottle can't alter its origin" {
  alters_origin = each(false, true)
  expect is_allowed(under_way(:poured), "hana", db => {
    force_reveal(edit db)
    if alters_origin { db.wines.put(("e", 1), wine_from("it")) }
  }) != alters_origin
}

test "the change that pours the first bottle can't alter the stakes or a place" {
  (stakes, removes_place) = (each(Stakes.classic, Stakes.gentle), each(false, true))
  renames_place = each(false, true)
  expect is_allowed(sample(), "hana", db => {
    db.evenings.put("e", Evening { ..evening_of("hana"), phase: :tasting, stakes })
    db.bottles.put(("e", 1), Bottle { stage: :poured })
    if renames_place { rename_italy(edit db) }
    if removes_place { db.places.remove(("e", "it")) }
  }) == (stakes is :classic and not renames_place and not removes_place)
}

test "nothing changes in an evening that has ended" {
  has_ended = each(false, true)
  var before = under_way(:poured)
  if has_ended {
    before.evenings.put("e", Evening { ..evening_of("hana"), phase: :finished })
  }

  renamed = Evening { ..evening_of("hana"), title: "Encore", phase: :finished }
  spain = SavedPlace { name: "Spain", trail: ["es"] }
  expect is_allowed(before, "hana", db => db.evenings.put("e", renamed)) != has_ended
  expect is_allowed(before, "di", db => add_seat(edit db, "di")) != has_ended
  expect is_allowed(before, "hana", db => db.places.put(("e", "es"), spain)) != has_ended
  expect is_allowed(before, "hana", db => add_bottle(edit db, 9)) != has_ended
  expect is_allowed(before, "hana", db => force_reveal(edit db)) != has_ended
  expect is_allowed(before, "hana", db => db.wines.put(("e", 1), wine_from("it"))) != has_ended
  expect is_allowed(before, "bo", db => force_guess(edit db, "bo", "it")) != has_ended
}

test "every place, origin and guess is on the tree" {
  loire = SavedPlace { name: "Loire", trail: ["fr", "loire"] }
  orphan = SavedPlace { name: "Rioja", trail: ["es", "rioja"] }
  expect is_allowed(sample(), "hana", db => db.places.put(("e", "loire"), loire))
  expect not is_allowed(sample(), "hana", db => db.places.put(("e", "other"), loire))
  expect not is_allowed(sample(), "hana", db => db.places.put(("e", "rioja"), orphan))
  expect not is_allowed(sample(), "hana", db => db.wines.put(("e", 1), wine_from("es")))
  expect not is_allowed(under_way(:poured), "ann", db => force_guess(edit db, "ann", "es"))

  // The bottle comes from France, and Tuscany is in Italy.
  var before = sample()
  before.places.put(("e", "tuscany"), SavedPlace { name: "Tuscany", trail: ["it", "tuscany"] })
  expect not is_allowed(before, "hana", db => db.places.remove(("e", each("fr", "it"))))
}

test "every bottle has a wine, and every wine has a bottle" {
  expect is_allowed(sample(), "hana", db => add_bottle(edit db, 9))
  expect not is_allowed(sample(), "hana", db => db.bottles.put(("e", 9), Bottle {}))
  expect not is_allowed(sample(), "hana", db => db.wines.put(("e", 9), wine_from("fr")))
  expect is_allowed(sample(), "hana", db => remove_bottle(edit db, 1))
  expect not is_allowed(sample(), "hana", db => db.bottles.remove(("e", 1)))
  expect not is_allowed(sample(), "hana", db => db.wines.remove(("e", 1)))
}

test "a guess belongs to the taster whose name it's under" {
  owner = each("bo", "ann", "hana")
  row = Private(owner, Guess { trail: ["fr"], remark: "" })
  expect is_allowed(under_way(:poured), "bo", db => db.guesses.put(("e", 1, "bo"), row))
    == (owner == "bo")
}
