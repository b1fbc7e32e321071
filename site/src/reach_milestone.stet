// The button and the dialog that record the next milestone as reached.
import calls
import icons { Icon }
import widgets/dialog
import widgets/toasts
import ../../share/milestones { Milestone }
import ../../share/progress { Progress }
import ../../src/diary
import ./fields { Field }

pub view ReachMilestone(milestone: Milestone, progress: Progress) {
  live decision = calls.deciding_on(progress.journey)
  var is_asking = false

  <button on.click={@is_asking = true}><Icon name={icons.flag}/>{announcement(milestone)}</button>
  if @is_asking {
    <dialog.Dialog aria-label={milestone.title} on.close={@is_asking = false}>
      <h2>{milestone.title}</h2>
      <form
        on.submit={
          await Server.diary.reach(@decision.seen, form)
          toasts.show("Congratulations! Your timeline has moved on.", kind: :success)
          @is_asking = false
        }
      >
        <Field label="When did it happen?" name="date" type="date" value={progress.today} required/>
        <footer>
          <button class="primary">"Save"</button>
          <button type="button" on.click={@is_asking = false}>"Cancel"</button>
        </footer>
      </form>
    </dialog.Dialog>
  }
}

table announcement(milestone: Milestone) -> Str {
  :offer       => "I've accepted"
  :application => "I've applied"
  :permit      => "I've got my permit"
  :arrival     => "I've arrived"
  :home        => "I've moved in"
  :settled     => "I feel settled"
}
