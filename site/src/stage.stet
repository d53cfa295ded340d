// How far along a song is.
import ../../src/song { Stage }

pub view StageBadge(stage: Stage) {
  match stage {
    :rating => <span class="badge primary">"Rating"</span>
    :reviewing => <span class="badge warning">"Reviewing"</span>
    :final => <span class="badge success">"Final"</span>
    :withdrawn => <span class="badge">"Withdrawn"</span>
  }
}

const steps: List<(Stage, Text)> = [
  (:rating, "1. Rate"),
  (:reviewing, "2. Review"),
  (:final, "3. Agreed"),
]

pub view Steps(stage: Stage) {
  <ol class="steps" aria-label="Steps">
    for (step, label) in steps key step {
      <li class.reached={Int(step) <= Int(stage)} aria-current={if step == stage { "step" }}>
        {label}
      </li>
    }
  </ol>
}
