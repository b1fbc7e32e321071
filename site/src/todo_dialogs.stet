// The forms for a to-do in the reader's own words.
import editing { Draft }
import widgets/dialog
import ../../src/todos { Plan }
import ./deadline_fields { TimingFields }
import ./fields { Field }
import ./typed_text { RightToLeftNotices }

pub view WriteDialog(on.close) {
  var draft = Draft<Plan>.blank()

  <dialog.Dialog aria-label="Write a to-do" on.close={on.close()}>
    <h2>"Write a to-do"</h2>
    <form
      edits={edit @draft}
      key={1}
      on.submit={
        _ = await Server.todos.write(form)
        on.close()
      }
    >
      <PlanFields plan={edit @draft} on.cancel={on.close()}/>
    </form>
  </dialog.Dialog>
}

pub view EditDialog(id: Text, plan: Plan, on.close) {
  var draft = Draft.of(plan)

  <dialog.Dialog aria-label="Edit a to-do" on.close={on.close()}>
    <h2>"Edit a to-do"</h2>
    <form
      edits={edit @draft}
      key={id}
      on.submit={
        await Server.todos.update(id, form)
        on.close()
      }
    >
      <PlanFields plan={edit @draft} on.cancel={on.close()}/>
    </form>
  </dialog.Dialog>
}

pub view MakeOwnDialog(id: Text, on.close) {
  <dialog.Dialog aria-label="Give it a task" on.close={on.close()}>
    <h2>"Give it a task"</h2>
    <p class="muted">"It keeps its date, and stays your own even if the advice comes back."</p>
    <form
      on.submit={
        await Server.todos.make_own(id, form)
        on.close()
      }
    >
      <Field label="Task" name="task" required autofocus/>
      <SaveOrCancel on.cancel={on.close()}/>
    </form>
  </dialog.Dialog>
}

view PlanFields(edit plan: Draft<Plan>, on.cancel) {
  <Field label="Task" value={edit @plan.task} required autofocus/>
  <TimingFields timing={edit @plan.timing}/>
  <RightToLeftNotices/>
  <SaveOrCancel on.cancel={on.cancel()}/>
}

view SaveOrCancel(on.cancel) {
  <footer>
    <button class="primary">"Save"</button>
    <button type="button" on.click={on.cancel()}>"Cancel"</button>
  </footer>
}
