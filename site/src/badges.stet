// Badges that say how far an evening, a bottle or a taster has got.
import ../../src/state { Phase, Stage }

pub view PhaseBadge(phase: Phase) {
  match phase {
    :preparing => <span class="badge">"Not started"</span>
    :tasting => <span class="badge primary">"Under way"</span>
    :finished => <span class="badge success">"Ended"</span>
  }
}

pub view StageBadge(stage: Stage, phase: Phase) {
  match stage {
    :waiting if phase is :finished => <span class="badge">"Not poured"</span>
    :waiting => <span class="badge">"To come"</span>
    :poured => <span class="badge primary">"In the glass"</span>
    :revealed => <span class="badge success">"Revealed"</span>
    :set_aside => <span class="badge">"Set aside"</span>
  }
}

// How far the latest reveal moved a taster up or down the standings.
pub view Climb(ranks: Int) {
  if ranks > 0 {
    <small class="climb success" role="img" aria-label="up {ranks}">"▲{ranks}"</small>
  } else if ranks < 0 {
    <small class="climb danger" role="img" aria-label="down {-ranks}">"▼{-ranks}"</small>
  }
}
