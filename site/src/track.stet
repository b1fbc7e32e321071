// The reader's six milestones in a row, with a pin where they are now.
import icons { Icon }
import locale
import ../../share/milestones { Milestone }
import ../../share/progress { Progress }

pub view Track(progress: Progress) {
  live journey = progress.journey

  <ol class="track" aria-label="Your milestones">
    for milestone in Milestone.all {
      stage = milestone.stage_after()
      <li class="stage-{stage.name}" class.reached={@journey.stage.is_past(milestone)}>
        if stage.next_milestone() is not none {
          percent = percent_done(progress, milestone)
          <span class="leg">
            <span class="done" style.width="{percent}%"></span>
            if stage == @journey.stage {
              <span
                class="pin"
                style.left="{percent}%"
                role="img"
                aria-label="You are here, {percent}% of the way"
              ></span>
            }
          </span>
        }
        <span class="stop">
          if @journey.stage.is_past(milestone) { <Icon name={icons.check}/> }
        </span>
        <strong>{milestone.label}</strong>
        <small>{locale.date(@journey.date_of(milestone), :month_and_day)}</small>
        if not @journey.stage.is_past(milestone) { <span class="sr-only">"Planned"</span> }
      </li>
    }
  </ol>
}

// How much of the stage after this milestone is behind the reader.
fn percent_done(progress: Progress, milestone: Milestone) -> Int {
  stage = milestone.stage_after()
  if stage != progress.journey.stage {
    return if progress.journey.stage.is_past(milestone) { 100 } else { 0 }
  }

  position = progress.position()
  if position.length is some(length) and length > 0 { position.elapsed * 100 / length } else { 0 }
}
