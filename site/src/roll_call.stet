// Who has sealed a guess for a bottle, and who is still thinking.
import icons { Icon }
import ../../share/direction { shown_name }
import ../../src/guessing { RollCall }

pub fn head_count(roll: RollCall) -> Int { roll.guessed.size + roll.thinking.size }

pub fn tally(roll: RollCall) -> Text { "{roll.guessed.size} of {head_count(roll)} guessed" }

pub view RollCallList(roll: RollCall) {
  <ul class="row roll" aria-label={tally(roll)}>
    for taster in roll.guessed {
      <li class="badge success"><Icon name={icons.check}/>{shown_name(taster.name)}</li>
    }
    for taster in roll.thinking {
      <li class="badge thinking"><Icon name={icons.ellipsis}/>{shown_name(taster.name)}</li>
    }
  </ul>
}
