// The parts of an entry that look the same wherever it's shown.
import ../../share/milestones { Stage }
import ../../share/writing { Writing }
import ./typed_text { Paragraphs, TypedHeading }

pub view EntryText(writing: Writing) {
  <TypedHeading class="entry-title" text={writing.title}/>
  <Paragraphs class="entry-body" text={writing.body}/>
}

pub view StageHeading(stage: Stage) {
  <h2 class="stage-heading stage-{stage.name}">{stage.title}</h2>
}
