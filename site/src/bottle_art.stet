// A drawing of a bottle, which stays in its numbered paper bag until it's revealed.
import ../../src/state { Stage }

pub view BottleArt(number: Int, stage: Stage) {
  <svg class="bottle {stage.name}" viewBox="0 0 60 160" aria-hidden="true">
    <path
      class="glass"
      d="M24 4h12v36c0 14 15 18 15 38v72a6 6 0 0 1-6 6H15a6 6 0 0 1-6-6V78c0-20 15-24 15-38z"
    />
    <path class="foil" d="M23 3h14v25H23z"/>
    if stage is :revealed {
      <path class="shine" d="M15 84v-6c0-9 4-14 8-19"/>
      <rect class="label" x="9" y="90" width="42" height="46"/>
    } else {
      <path class="bag" d="M16 24l7 4 7-5 7 5 7-4-6 17 17 27 1 89H4l1-89 17-27z"/>
      <path class="crease" d="M25 44L15 72M35 44l9 26M30 45v17"/>
      <path class="twine" d="M21 41h18"/>
      <circle class="label" cx="30" cy="113" r="19"/>
    }
    <text x="30" y="121">{number}</text>
  </svg>
}
