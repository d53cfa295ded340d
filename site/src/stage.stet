// How far along a song is.
import ../../src/song { Stage }

pub view StageBadge(stage: Stage) {
  match stage {
    :rating => <span class="badge primary">"Rating"</span>
    :reviewing => <span class="badge warning">"Reviewing"</span>
    :final => <span class="badge success">"Final"</span>
    :withdrawn => <span class="badge">"Withdrawn"</span>
  }
}
