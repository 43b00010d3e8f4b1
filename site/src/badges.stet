// Badges that say how far an evening or a bottle has got.
import ../../src/state { Phase, Stage }

pub view PhaseBadge(phase: Phase) {
  match phase {
    :preparing => <span class="badge">"Not started"</span>
    :tasting => <span class="badge primary">"Under way"</span>
  }
}

pub view StageBadge(stage: Stage) {
  match stage {
    :waiting => <span class="badge">"To come"</span>
    :poured => <span class="badge primary">"In the glass"</span>
    :revealed => <span class="badge success">"Revealed"</span>
    :set_aside => <span class="badge">"Set aside"</span>
  }
}
