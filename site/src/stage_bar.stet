// One person's move as a bar, with a piece for each stage between two milestones.
import ../../share/milestones { Stage }
import ../../share/progress { Progress }
import ./wording

// The whole width stands for `scale` days, and a longer move is shown as cut. A stage that isn't
// finished is drawn lighter.
pub view StageBar(progress: Progress, scale: Int) {
  live description = Stage.all.filter_map(stage => describe(progress, stage)).join(". ")
  live course = progress.course
  live is_cut = @course.total_days() > scale

  <div>
    // A narrow piece has no room for its number, so the keyboard's focus shows them all.
    <div
      class="stage-bar"
      class.cut={@is_cut}
      role="img"
      aria-label={@description}
      tabindex="0"
      data-tip={@description}
    >
      for stage in Stage.all {
        first = stage.first_milestone() else continue
        length = @course.length(stage) else continue
        room = scale - (@course.day_of(first) - @course.day_of(:offer))
        if room <= 0 { continue }
        <div
          class="stage-{stage.name}"
          class.planned={not progress.has_finished(stage)}
          data-tip={describe(progress, stage)}
          style.width="{percent(min(length, room), scale)}%"
        >
          <span>"{length}"</span>
        </div>
      }
    </div>
    if @is_cut {
      <p class="total">"{wording.days(@course.total_days())} in all, cut off at {scale}"</p>
    }
  </div>
}

pub fn percent(days: Int, whole: Int) -> F64 {
  (F64(days) * 100.0 / F64(max(whole, 1))).round_to(2)
}

fn describe(progress: Progress, stage: Stage) -> Text? {
  length = wording.days(try progress.course.length(stage))
  "{stage.title}: {length}{if progress.has_finished(stage) { "" } else { " planned" }}"
}

pub view StageLegend() {
  <ul class="legend">
    for stage in Stage.all if stage is not :deciding | :living {
      <li class="stage-{stage.name}">{stage.title}</li>
    }
    <li class="plain">"Numbers are days. Pale stages aren't finished."</li>
  </ul>
}
