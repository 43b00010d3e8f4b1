// An evening's bottles, with as much about each as the viewer may know.
import server/backend { User }
import ../share/scoring { Trail }
import ../share/tree { Place }
import ./access
import ./access { Viewer }
import ./cellar { Contents, Record }
import ./facts
import ./guessing
import ./guessing { RollCall }
import ./places
import ./results
import ./state { BottleNumber, Stage, State }

// `origin` has the names of the places, as in "France › Burgundy".
pub data ShownWine { origin: Text, contents: Contents }

pub data OwnGuess { place: Text, trail: Trail, remark: Text }

pub data ShownBottle {
  key number: BottleNumber,
  stage: Stage,
  wine: ShownWine?,
  my_guess: OwnGuess?,
  my_points: Int,  // This is 0 until the reveal.
  roll_call: RollCall,
}

// Whether this has the wine if the user may know it, their own guess, and the points that it
// earned.
spec fn ShownBottle.is_true_for(self, db: State, evening_id: Str, user_id: Str) -> Bool {
  taster_id = facts.taster_of(db, user_id, evening_id)
  may_know = facts.hosts(db, user_id, evening_id) or facts.is_revealed(db, evening_id, @number)
  has_wine = if @wine is some(wine) {
    may_know
      and cellar.is_up_to_date(db, evening_id, Record { number: @number, contents: wine.contents })
  } else {
    not may_know or facts.wine(db, evening_id, @number) is none
  }

  has_wine
    and @my_guess?.trail == facts.guess(db, evening_id, @number, taster_id)?.trail
    and db.evenings.row(evening_id) is some(evening)
    and if facts.is_seated(db, taster_id, evening_id) {
      @my_points == facts.points(db, evening_id, evening.stakes, @number, taster_id)
    }
}

fn show(
  db: State,
  viewer: Viewer,
  all_places: [Place],
  number: BottleNumber,
  stage: Stage,
) -> ShownBottle {
  claim if db.evenings.row(viewer.evening_id) == some(viewer.evening)
      and viewer.taster_id == facts.taster_of(db, viewer.user_id, viewer.evening_id) {
    result.number == number and result.is_true_for(db, viewer.evening_id, viewer.user_id)
  }

  ShownBottle {
    number,
    stage,
    wine: access.wine(db, viewer, number).map(wine => {
      ShownWine { origin: tree.describe(all_places, wine.origin), contents: Contents(wine) }
    }),
    my_guess: access.guess(db, viewer, number, viewer.taster_id).map(guess => {
      OwnGuess {
        place: tree.describe(all_places, guess.trail),
        trail: guess.trail,
        remark: guess.remark,
      }
    }),
    my_points: results.of_bottle(db, viewer, number)?.points_of(viewer.taster_id) else 0,
    roll_call: guessing.roll_call(db, viewer, number),
  }
}

export query list(user: User, db: State, evening_id: Text) -> List<ShownBottle> {
  claim succeeds == facts.attends(db, user.id, evening_id)
  claim if succeeds {
    every shown in result { shown.is_true_for(db, evening_id, user.id) }
  }

  show_all(db, access.viewer(db, user, evening_id))
}

pub fn show_all(db: State, viewer: Viewer) -> List<ShownBottle> {
  all_places = places.all_of(db, viewer)
  stages(db, viewer.evening_id)
    .map(((number, stage)) => show(db, viewer, all_places, number, stage))
}

fn stages(db: State, evening_id: Str) -> List<(BottleNumber, Stage)> {
  db.bottles.all().under(evening_id).to_list().map(((key, bottle)) => {
    (BottleNumber.of(key.1) else panic("only such numbers are saved"), bottle.stage)
  })
}

export query one(user: User, db: State, evening_id: Text, number: BottleNumber) -> ShownBottle {
  claim succeeds
    == (facts.attends(db, user.id, evening_id) and facts.stage(db, evening_id, number) is not none)
  claim if succeeds {
    result.number == number and result.is_true_for(db, evening_id, user.id)
  }

  viewer = access.viewer(db, user, evening_id)
  show(db, viewer, places.all_of(db, viewer), number, cellar.bottle(db, viewer, number).stage)
}
