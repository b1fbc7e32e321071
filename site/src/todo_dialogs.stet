// The forms for a to-do in the reader's own words.
import editing { Draft }
import widgets/dialog
import ../../src/todos { Plan }
import ./deadline_fields { TimingFields }
import ./layout { Field }

pub view WriteDialog(on.close) {
  var draft = Draft<Plan>.blank()

  <dialog.Dialog aria-label="Write a to-do" on.close={on.close()}>
    <h2>"Write a to-do"</h2>
    <form
      edits={edit @draft}
      key={1}
      on.submit={
        _ = await Server.todos.write(form)
        on.close()
      }
    >
      <PlanFields plan={edit @draft} on.cancel={on.close()}/>
    </form>
  </dialog.Dialog>
}

pub view EditDialog(id: Text, plan: Plan, on.close) {
  var draft = Draft.of(plan)

  <dialog.Dialog aria-label="Edit a to-do" on.close={on.close()}>
    <h2>"Edit a to-do"</h2>
    <form
      edits={edit @draft}
      key={id}
      on.submit={
        await Server.todos.update(id, form)
        on.close()
      }
    >
      <PlanFields plan={edit @draft} on.cancel={on.close()}/>
    </form>
  </dialog.Dialog>
}

view PlanFields(edit plan: Draft<Plan>, on.cancel) {
  <Field label="Task" value={edit @plan.task} required autofocus/>
  <TimingFields timing={edit @plan.timing}/>
  <footer>
    <button class="primary">"Save"</button>
    <button type="button" on.click={on.cancel()}>"Cancel"</button>
  </footer>
}
