// A writer's move above the reader's, with a line from each entry's day to where it lands.
import ../../share/milestones { Milestone, Stage }
import ../../share/progress { Progress }
import ../../share/stretch { Course }
import ../../src/cards { Card }
import ./stage_bar { percent, StageBar, StageLegend }
import ./typed_text { Typed }
import ./wording

pub view StretchDiagram(writer: Str, theirs: Progress, yours: Progress, cards: List<Card>) {
  live today = yours.today.day_number()

  <figure class="card">
    <p><strong><Typed text={writer}/></strong>" · {wording.days(theirs.course.total_days())}"</p>
    <StageBar progress={theirs} scale={theirs.course.total_days()}/>
    <svg role="img" aria-label="Each line joins an entry's day to the matching day of your move.">
      <svg viewBox="0 0 100 100" preserveAspectRatio="none">
        for stage in Stage.all {
          first = stage.first_milestone() else continue
          next = stage.next_milestone() else continue
          <Band stage={stage} first={first} next={next} top={theirs.course} bottom={yours.course}/>
        }
      </svg>

      // Entries from before the first milestone or after the last aren't stretched.
      for card in cards if card.position.length is not none {
        from = across(theirs.course, card.writing.date.day_number())
        to = across(yours.course, card.your_date.day_number())
        <g data-tip={card.writing.title}>
          <line x1="{from}%" y1="6" x2="{to}%" y2="124"/>
          <circle cx="{from}%" cy="6" r="5"/>
          <circle cx="{to}%" cy="124" r="5"/>
        </g>
      }
    </svg>
    <div class="yours">
      <StageBar progress={yours} scale={yours.course.total_days()}/>
      if yours.position().length is not none {
        <span class="pin" style.left="{across(yours.course, @today)}%">"Today"</span>
      }
    </div>
    <p><strong>"You"</strong>" · {wording.days(yours.course.total_days())}"</p>
    <StageLegend/>
  </figure>
}

view Band(stage: Stage, first: Milestone, next: Milestone, top: Course, bottom: Course) {
  <polygon
    class="stage-{stage.name}"
    points="{edge(top, first)},0 {edge(top, next)},0 {edge(bottom, next)},100 {edge(bottom, first)},100"
  />
}

// How far across the drawing a day is, as a percentage.
fn across(course: Course, day: Int) -> F64 {
  percent(day - course.day_of(:offer), course.total_days())
}

fn edge(course: Course, milestone: Milestone) -> F64 { across(course, course.day_of(milestone)) }
