// A taster walks down the tree as far as they dare, and sees what each step puts at risk.
import calls
import icons { Icon }
import ../../share/direction { shown_name }
import ../../share/scoring { Level, Stakes }
import ../../share/tree { Place }
import ../../src/evenings { Summary }
import ../../src/flight { ShownBottle }
import ../../src/guessing
import ../../src/state { Remark }
import ./bottle_art { BottleArt }

pub view GuessForm(evening: Summary, bottle: ShownBottle, all: List<Place>) {
  var trail: List<Text> = bottle.my_guess?.trail else []
  var remark: Text = bottle.my_guess?.remark else ""
  live stakes = evening.details.stakes

  // A guess that's on its way will replace the saved one, even if the taster has been to another
  // screen since they sent it.
  live is_sealing = Server.guessing.guess.pending.any(
    call => call.args.evening_id == evening.id and call.args.number == bottle.number
  )
  live is_sealed = not @is_sealing
    and bottle.my_guess is some(mine)
    and mine.trail == @trail
    and mine.remark == @remark

  action seal() {
    skip if running

    place_id = @trail.last() else return
    valid_remark = Remark.of(@remark) else fail calls.invalid("Keep your remark to 140 characters.")
    await Server.guessing.guess(evening.id, bottle.number, place_id, valid_remark)
  }

  <form class="guess" on.submit={seal()}>
    <div class="stack steps">
      <h2>"Where is bottle {bottle.number} from?"</h2>
      // This is the same for every bottle, so that it says nothing about this one.
      <p class="muted caution">
        "Some bottles go only as far as a country or a region. For those, any further step is wrong."
      </p>
      for level in Level.all key level {
        <Step level={level} stakes={@stakes} all={all} trail={edit @trail}/>
      }
    </div>
    <aside class="card stack">
      <div class="row chosen">
        <BottleArt number={bottle.number} stage={bottle.stage}/>
        <h2>
          if @trail.is_empty() { "How far dare you go?" } else { {tree.describe(all, @trail)} }
        </h2>
      </div>
      <Outcomes stakes={@stakes} all={all} trail={@trail}/>
      <label>
        "A remark for the reveal (optional)"
        <input value={edit @remark} maxlength="140" placeholder="Flint, lemon, wet stone…"/>
      </label>
      <button class="primary" disabled={@trail.is_empty() or @is_sealing or @is_sealed}>
        <Icon name={icons.lock}/>
        "Seal my guess"
      </button>
      <p role="status" class="muted" class.success={@is_sealed}>
        if @is_sealing {
          "Sealing the guess that you sent…"
        } else if @is_sealed {
          "Sealed. You can change it until the reveal."
        } else if bottle.my_guess is some(mine) {
          "Until you seal this, your guess is still {mine.place}."
        } else {
          "Nobody sees your guess before the reveal, not even the host."
        }
      </p>
    </aside>
  </form>
}

// The choices at one level. There are none until the level above has been chosen.
view Step(level: Level, stakes: Stakes, all: List<Place>, edit trail: List<Text>) {
  live depth = Int(level)
  live is_reached = @trail.size >= @depth
  live above: List<Text> = if @is_reached { @trail[..@depth] } else { [] }
  live choices = if @is_reached { tree.below(all, @above) } else { [] }
  live loss = -scoring.step_points(stakes, level, false)

  <fieldset class="step" class.taken={@trail.size > @depth}>
    <legend>
      {level.label}
      <span class="badge success">"+{level.gain} if right"</span>
      if @loss > 0 { <span class="badge danger">"−{@loss} if wrong"</span> }
    </legend>
    if not @is_reached {
      <p class="muted">"Choose a {Level.all[@depth - 1].name} first."</p>
    } else if @choices.is_empty() {
      <p class="muted">"The tree goes no further here."</p>
    } else {
      <div class="row">
        if name_at_end(all, @above) is some(name) {
          <Choice
            class="stop"
            level={level}
            is_chosen={@trail.size == @depth}
            on.choose={@trail = @above}
          >
            "Stop at {shown_name(name)}"
          </Choice>
        }
        for place in @choices {
          <Choice level={level} is_chosen={@trail.has(place.id)} on.choose={@trail = place.trail}>
            {shown_name(place.name)}
          </Choice>
        }
      </div>
    }
  </fieldset>
}

view Choice(level: Level, is_chosen: Bool, on.choose, children: view(), ...label) {
  <label ...>
    <input type="radio" name="step-{level.name}" checked={is_chosen} on.change={on.choose()}/>
    children()
  </label>
}

fn name_at_end(all: [Place], trail: [Text]) -> Text? { tree.find(all, try trail.last())?.name }

// What the guess would score, for each number of its steps that could turn out to be right.
view Outcomes(stakes: Stakes, all: List<Place>, trail: List<Text>) {
  if trail.is_empty() { return }
  <ul class="outcomes">
    for right in reverse 0..=trail.size key right {
      <li>
        <span>{outcome(all, trail, right)}</span>
        <b>"{scoring.points(stakes, trail.size, right)}"</b>
      </li>
    }
  </ul>
}

fn outcome(all: [Place], trail: [Text], right: Int) -> Text {
  if right == trail.size { return "If you're right" }
  wrong = tree.describe(all, trail[right..right + 1])
  if right == 0 { return "If it's not {wrong}" }
  "If it's {tree.describe(all, trail[right - 1..right])}, but not {wrong}"
}
