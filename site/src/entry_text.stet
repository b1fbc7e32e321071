// The parts of an entry that look the same wherever it's shown.
import ../../share/milestones { Stage }
import ../../share/writing { Writing }

pub view EntryText(writing: Writing) {
  <h3 class="entry-title">{writing.title}</h3>
  <p class="entry-body">{writing.body.trim()}</p>
}

pub view StageHeading(stage: Stage) {
  <h2 class="stage-heading stage-{stage.name}">{stage.title}</h2>
}
