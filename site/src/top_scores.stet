// The lines that go with the standings, and say what a total is to be measured against.
import ../../src/standings { Standings }

pub view TopScores(current: Standings) {
  <div class="top-scores">
    <div>"Best possible so far: " <b>{current.best_possible}</b></div>
    match current.to_play_for {
      none => {}
      some(0) => <div>"No bottles left to play"</div>
      some(points) => <div>"Up to " <b>{points}</b> " points still to play for"</div>
    }
  </div>
}
