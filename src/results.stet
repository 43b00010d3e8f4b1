// What a reveal shows: a bottle's origin, and everyone's guesses with their scores. Scores aren't
// saved, since the origin, the guesses and the stakes that they come from can no longer change.
import server/backend { User }
import ../share/scoring { Trail }
import ./access
import ./access { Viewer }
import ./cellar
import ./seats
import ./seats { Taster }
import ./state { BottleNumber, State }

// A guess, as it's marked on the tree.
pub data Mark { taster: Taster, trail: Trail, right_steps: Int, points: Int, remark: Text }

// The best marks come first. `passed` has the tasters who made no guess.
pub data Result {
  number: Int,
  origin: Trail,
  label: Text,
  marks: List<Mark> = [],
  passed: List<Taster> = [],
}

// This is none for a taster who made no guess.
pub fn Result.points_of(self, taster_id: Str) -> Int? {
  @marks.first_where(mark => mark.taster.id == taster_id)?.points
}

// This is none before the reveal, even for the host, whose screen the room may be watching.
pub fn of_bottle(db: State, viewer: Viewer, number: Int) -> Result? {
  if cellar.bottle(db, viewer, number).stage is not :revealed { return none }
  wine = try access.wine(db, viewer, number)
  var found = Result { number, origin: wine.origin, label: wine.label }
  for taster in seats.seated(db, viewer) {
    match access.guess(db, viewer, number, taster.id) {
      none => found.passed.push(taster)
      some(guess) => found.marks.push(Mark {
        taster,
        trail: guess.trail,
        right_steps: scoring.right_steps(guess.trail, wine.origin),
        points: scoring.score(viewer.evening.stakes, guess.trail, wine.origin),
        remark: guess.remark,
      })
    }
  }

  found.marks.sort_by(mark => -mark.points)
  found
}

// The revealed bottles, in the order that they were revealed.
pub fn so_far(db: State, viewer: Viewer) -> List<Result> {
  bottles = db.bottles.all().under(viewer.evening_id).to_list()
  bottles
    .sorted_by(((_, bottle)) => bottle.reveals_before)
    .filter_map(((key, _)) => of_bottle(db, viewer, key.1))
}

export query one(user: User, db: State, evening_id: Text, number: BottleNumber) -> Result? {
  of_bottle(db, access.viewer(db, user, evening_id), number)
}
