// What a reveal shows: a bottle's origin, and everyone's guesses with their scores. Scores aren't
// saved, since the origin, the guesses and the stakes that they come from can no longer change.
import server/backend { User }
import ../share/scoring { Stakes, Trail }
import ./access
import ./access { Viewer }
import ./cellar
import ./facts
import ./seats
import ./seats { Taster }
import ./state { BottleNumber, Guess, State, Wine }

// A guess, as it's marked on the tree.
pub data Mark { taster: Taster, trail: Trail, right_steps: Int, points: Int, remark: Text }

// The best marks come first. `passed` has the tasters who made no guess.
pub data Result {
  number: Int,
  origin: Trail,
  label: Text,
  marks: List<Mark> = [],
  passed: List<Taster> = [],
}

// Whether this shows a revealed bottle as it's saved, with every seated taster's guess and no
// other.
pub spec fn Result.is_true_to(self, db: State, evening_id: Str, stakes: Stakes) -> Bool {
  facts.is_revealed(db, evening_id, @number)
    and facts.wine(db, evening_id, @number) == some(Wine { origin: @origin, label: @label })
    and (every mark in @marks {
      facts.is_seated(db, mark.taster.id, evening_id)
        and facts.guess(db, evening_id, @number, mark.taster.id) is some(guess)
        and mark.is_for(guess, @origin, stakes)
    })
    and @marks.all_distinct(mark => mark.taster.id)
    and (every taster in @passed {
      facts.is_seated(db, taster.id, evening_id)
        and facts.guess(db, evening_id, @number, taster.id) is none
    })
    and every id: Text {
      if facts.is_seated(db, id, evening_id) {
        (any mark in @marks { mark.taster.id == id }) or any taster in @passed { taster.id == id }
      }
    }
}

spec fn Mark.is_for(self, guess: Guess, origin: Trail, stakes: Stakes) -> Bool {
  @trail == guess.trail
    and @remark == guess.remark
    and @right_steps == scoring.right_steps(guess.trail, origin)
    and @points == scoring.score(stakes, guess.trail, origin)
}

// This is none for a taster who made no guess.
pub fn Result.points_of(self, taster_id: Str) -> Int? {
  @marks.first_where(mark => mark.taster.id == taster_id)?.points
}

// This is none before the reveal, even for the host, whose screen the room may be watching.
pub fn of_bottle(db: State, viewer: Viewer, number: Int) -> Result? {
  claim (result is not none)
    == (facts.is_revealed(db, viewer.evening_id, number)
      and facts.wine(db, viewer.evening_id, number) is not none)
  claim if result is some(found) {
    found.number == number and found.is_true_to(db, viewer.evening_id, viewer.evening.stakes)
  }

  if db.bottles.get((viewer.evening_id, number))?.stage != some(:revealed) { return none }
  wine = try access.wine(db, viewer, number)
  tasters = seats.seated(db, viewer)
  guesses = tasters.map(taster => (taster, access.guess(db, viewer, number, taster.id)))
  mark_all(number, viewer.evening.stakes, wine, guesses)
}

fn mark_all(number: Int, stakes: Stakes, wine: Wine, guesses: [(Taster, Guess?)]) -> Result {
  claim result.number == number and result.origin == wine.origin and result.label == wine.label
  claim if guesses.all_distinct(((taster, _)) => taster.id) {
    result.marks.all_distinct(mark => mark.taster.id)
  }

  claim every mark in result.marks {
    any (taster, made) in guesses {
      mark.taster == taster and made is some(guess) and mark.is_for(guess, wine.origin, stakes)
    }
  }

  claim every passer in result.passed {
    any (taster, made) in guesses { passer == taster and made is none }
  }

  claim every (taster, _) in guesses {
    (any mark in result.marks { mark.taster.id == taster.id })
      or any passer in result.passed { passer.id == taster.id }
  }

  var found = Result { number, origin: wine.origin, label: wine.label }
  for (taster, made) in guesses {
    match made {
      none => found.passed.push(taster)
      some(guess) => found.marks.push(Mark {
        taster,
        trail: guess.trail,
        right_steps: scoring.right_steps(guess.trail, wine.origin),
        points: scoring.score(stakes, guess.trail, wine.origin),
        remark: guess.remark,
      })
    }
  }

  found.marks.sort_by(mark => -mark.points)
  found
}

// The revealed bottles, in the order that they were revealed.
pub fn so_far(db: State, viewer: Viewer) -> List<Result> {
  claim every found in result {
    found.is_true_to(db, viewer.evening_id, viewer.evening.stakes)
  }

  claim every id: Text {
    if facts.is_seated(db, id, viewer.evening_id) {
      result.sum(found => found.points_of(id) else 0)
        == facts.total(db, viewer.evening_id, viewer.evening.stakes, id)
    }
  }

  claim result.sum(found => scoring.top_score(found.origin))
    == facts.best_possible(db, viewer.evening_id)

  keys = in_order_of_reveal(db, viewer.evening_id)
  all = keys.map(key => of_bottle(db, viewer, key.1))
  prove every found in all.filter_map(found => found) {
    found.is_true_to(db, viewer.evening_id, viewer.evening.stakes)
  }

  prove every id: Text {
    if facts.is_seated(db, id, viewer.evening_id) {
      all.filter_map(found => found).sum(found => found.points_of(id) else 0)
        == keys.sum(key => facts.points(db, viewer.evening_id, viewer.evening.stakes, key.1, id))
    }
  } by {
    points_add_up(
      all,
      keys,
      found => found.points_of(id) else 0,
      key => facts.points(db, viewer.evening_id, viewer.evening.stakes, key.1, id),
    )
  }

  prove all.filter_map(found => found).sum(found => scoring.top_score(found.origin))
      == keys.sum(key => facts.best_for(db, viewer.evening_id, key.1)) by {
    points_add_up(
      all,
      keys,
      found => scoring.top_score(found.origin),
      key => facts.best_for(db, viewer.evening_id, key.1),
    )
  }

  all.filter_map(found => found)
}

fn in_order_of_reveal(db: State, evening_id: Str) -> List<(Text, Int)> {
  db.bottles.keys_in(:under(evening_id))
    .sorted_by(key => db.bottles.get(key)?.reveals_before else 0)
}

// Leaving out the bottles that have no result doesn't change a total.
proof fn points_add_up(
  all: [Result?],
  keys: [(Text, Int)],
  shown: fn(Result) -> Int,
  points: fn((Text, Int)) -> Int,
) {
  require all.size == keys.size
  require every i in 0..all.size {
    (if all[i] is some(found) { shown(found) } else { 0 }) == points(keys[i])
  }

  claim all.filter_map(found => found).sum(shown) == keys.sum(points)

  if all.size > 0 {
    points_add_up(all[..all.size - 1], keys[..keys.size - 1], shown, points)
  }
}

export query one(user: User, db: State, evening_id: Text, number: BottleNumber) -> Result? {
  // Everyone at the evening gets a revealed bottle's origin, guesses and scores.
  claim succeeds
    == (facts.attends(db, user.id, evening_id) and facts.stage(db, evening_id, number) is not none)
  claim if succeeds and db.is_valid() {
    (result is not none) == facts.is_revealed(db, evening_id, number)
  }

  claim if succeeds and result is some(found) {
    found.number == number
      and db.evenings.row(evening_id) is some(evening)
      and found.is_true_to(db, evening_id, evening.stakes)
  }

  viewer = access.viewer(db, user, evening_id)
  _ = cellar.bottle(db, viewer, number)  // This refuses a number that has no bottle.
  of_bottle(db, viewer, number)
}
