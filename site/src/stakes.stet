// Explains the scoring.
import ../../share/scoring { Level, Stakes }

pub view ScoringGuide(stakes: Stakes) {
  <section class="guide">
    <h2>"How it's scored"</h2>
    <p class="muted">
      "Stop at the country, or go on. Each right step earns points, each wrong step takes some away, and no bottle scores below zero."
    </p>
    <dl class="stats steps">
      for level in Level.all key level {
        <div>
          <dt>{level.label}</dt>
          <dd>{signed(level.gain)}</dd>
          <dd>"{signed(scoring.step_points(stakes, level, false))} if wrong"</dd>
        </div>
      }
    </dl>
  </section>
}

pub view StakesOptions() {
  for stakes in Stakes.all key stakes {
    <option value={stakes.name}>
      "{stakes.label}: wrong region −{stakes.wrong_region}, wrong village −{stakes.wrong_village}"
    </option>
  }
}

// Writes what a step is worth, as in +6 or −2.
pub fn signed(points: Int) -> Text {
  if points > 0 { "+{points}" } else if points < 0 { "−{-points}" } else { "0" }
}
