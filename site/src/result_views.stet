// A revealed bottle: what it was, the marked tree, and how each score adds up.
import avatar { Avatar }
import locale
import ../../share/direction { plain_name, shown_name }
import ../../share/scoring { Level, Stakes }
import ../../share/tree { Place }
import ../../src/results { Mark, Result }
import ./bottle_art { BottleArt }
import ./marked_tree { MarkedTree }
import ./stakes { signed }

pub view Revealed(outcome: Result, stakes: Stakes, all: List<Place>) {
  var is_whole = false
  live mine = outcome.marks.first_where(mark => mark.taster.is_me)

  <div class="banner dark">
    <Origin outcome={outcome} all={all}/>
    if @mine is some(mark) {
      <p class="my-score">
        "You scored " <b>{mark.points}</b> " out of {scoring.top_score(outcome.origin)}"
      </p>
    }
  </div>
  <div class="row heading">
    <h2>"Where everyone went"</h2>
    <label class="end">
      <input type="checkbox" role="switch" checked={edit @is_whole}/>"Whole tree"
    </label>
  </div>
  <MarkedTree outcome={outcome} stakes={stakes} all={all} is_whole={@is_whole}/>
  <section>
    <hgroup>
      <h2>"Scores"</h2><p>"However far wrong a guess goes, it never scores below zero."</p>
    </hgroup>
    <ul class="list scores">
      for mark in outcome.marks key mark.taster.id {
        <Score mark={mark} stakes={stakes} all={all}/>
      }
    </ul>
    if not outcome.passed.is_empty() {
      passed = outcome.passed.map(taster => shown_name(taster.name))
      <p class="muted">"No guess from {locale.list(passed)}."</p>
    }
  </section>
}

pub view Origin(outcome: Result, all: List<Place>) {
  <div class="revealed">
    <BottleArt number={outcome.number} stage={:revealed}/>
    <div>
      <p>"Bottle {outcome.number} comes from"</p>
      <h2>{tree.describe(all, outcome.origin)}</h2>
      <p><i>{outcome.label}</i></p>
    </div>
  </div>
}

view Score(mark: Mark, stakes: Stakes, all: List<Place>) {
  <li>
    <Avatar name={plain_name(mark.taster.name)}/>
    <div class="who">
      <span class="taster">{shown_name(mark.taster.name)}</span>
      if not mark.remark.is_blank() { <small>"“{mark.remark}”"</small> }
    </div>
    <span class="row sum">
      for depth, id in mark.trail key id {
        is_right = depth < mark.right_steps
        worth = scoring.step_points(stakes, Level.all[depth], is_right)
        <span class="badge" class.success={is_right} class.danger={not is_right}>
          "{tree.describe(all, [id])} {signed(worth)}"
        </span>
      }
    </span>
    <b class="points">{mark.points}</b>
  </li>
}
