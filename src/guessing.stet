// Making a guess, and seeing who else has.
import calls
import server/backend { User }
import server/private_rows { Private }
import ./access
import ./access { Viewer }
import ./cellar
import ./facts
import ./places
import ./seats
import ./seats { Taster }
import ./state { BottleNumber, Guess, Remark, Stage, State }

// Seals a guess, in place of any that the taster has already made for this bottle.
export mutation guess(
  user: User,
  edit db: State,
  evening_id: Text,
  number: BottleNumber,
  place_id: Text,
  remark: Remark,
) {
  // The rules would all hold if every guess were refused, so this says exactly when one is taken.
  claim succeeds
    == (old db.evenings.row(evening_id) is some(evening)
      and evening.phase is not :finished
      and evening.host_id != user.id
      and facts.has_seat(old db, user.id, evening_id)
      and old db.bottles.row((evening_id, number))?.stage == some(:poured)
      and old db.places.row((evening_id, place_id)) is not none)

  spec taster_id = facts.taster_of(old db, user.id, evening_id)

  // It's saved as it was sent, and nothing else changes.
  claim if succeeds {
    facts.guess(db, evening_id, number, taster_id) is some(saved)
      and some(saved.trail) == old db.places.row((evening_id, place_id))?.trail
      and saved.remark == remark
      and db.guesses.differs_only_at(old db.guesses, (evening_id, number, taster_id))
      and identical(db, State { ..old db, guesses: db.guesses })
  }

  taster = access.taster(db, user, evening_id)
  if refusal(cellar.bottle(db, taster, number).stage) is some(reason) {
    fail calls.invalid("Bottle {number} {reason}.")
  }

  trail = places.saved(db, evening_id, place_id).trail
  sealed = Private(taster.taster_id, Guess { trail, remark })
  db.guesses.put((evening_id, number, taster.taster_id), sealed)
}

table refusal(stage: Stage) -> Str? {
  :waiting   => "hasn't been poured yet"
  :poured    => none
  :revealed  => "has been revealed, so this guess came too late"
  :set_aside => "has been set aside, so it takes no more guesses"
}

pub data RollCall { guessed: List<Taster>, thinking: List<Taster> }

// Says who has guessed a bottle, and nothing about what they guessed.
pub fn roll_call(db: State, viewer: Viewer, number: Int) -> RollCall {
  tasters = seats.seated(db, viewer)
  RollCall {
    guessed: tasters.filter(taster => db.guesses.has((viewer.evening_id, number, taster.id))),
    thinking: tasters.filter(taster => not db.guesses.has((viewer.evening_id, number, taster.id))),
  }
}
