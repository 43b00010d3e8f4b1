// Explains the scoring.
import ../../share/scoring { Stakes }

pub view StakesOptions() {
  for stakes in Stakes.all key stakes {
    <option value={stakes.name}>
      "{stakes.label}: wrong region −{stakes.wrong_region}, wrong village −{stakes.wrong_village}"
    </option>
  }
}
