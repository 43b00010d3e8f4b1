// Explains the scoring.
import ../../share/scoring { Stakes }

pub view StakesOptions() {
  for stakes in Stakes.all key stakes {
    <option value={stakes.name}>
      "{stakes.label}: wrong region −{stakes.wrong_region}, wrong village −{stakes.wrong_village}"
    </option>
  }
}

// Writes what a step is worth, as in +6 or −2.
pub fn signed(points: Int) -> Text {
  if points > 0 { "+{points}" } else if points < 0 { "−{-points}" } else { "0" }
}
