// The parts of an entry that look the same wherever it's shown.
import ../../share/milestones { Stage }
import ../../share/writing { Writing }
import ./typed_text { Paragraphs }

pub view EntryText(writing: Writing) {
  <h3 class="entry-title" dir="auto">{writing.title}</h3>
  <Paragraphs class="entry-body" text={writing.body}/>
}

pub view StageHeading(stage: Stage) {
  <h2 class="stage-heading stage-{stage.name}">{stage.title}</h2>
}
