// An entry's deadline, under its words.
import calls
import icons { Icon }
import ../../share/deadlines { Deadline }
import ../../share/progress { Progress }
import ../../src/todo_list
import ../../src/todos
import ./typed_text { Typed }
import ./wording

pub view DeadlineBox(deadline: Deadline, children: view()) {
  <div class="deadline">
    <Icon name={icons.calendar_clock}/>
    <div class="lines">
      <div>
        <p>
          <span class="sr-only">"Deadline: "</span><strong><Typed text={deadline.task}/></strong>
        </p>
        <p class="terms">{wording.terms(deadline)}</p>
      </div>
      children()
    </div>
  </div>
}

// On a card, it also has the reader's own date, and can be added to their list.
pub view YourDeadline(entry_id: Text, deadline: Deadline, reader: Progress) {
  live added = Server.todo_list.added_entries()  // A screen's cards share this call.

  <DeadlineBox deadline={deadline}>
    <div class="yours">
      <p class="due">{wording.due(deadline.timing.due_for(reader))}</p>
      if @added is some(ids) {
        if ids.has(entry_id) {
          <a class="button ghost small" href="/todo"><Icon name={icons.check}/>"On your list"</a>
        } else {
          <AddButton entry_id={entry_id} deadline={deadline}/>
        }
      }
    </div>
  </DeadlineBox>
}

pub view AddButton(entry_id: Text, deadline: Deadline) {
  live decision = calls.deciding_on(deadline)

  <button
    class="small"
    aria-label="Add to my list: {deadline.task}"
    on.click={await Server.todos.add(entry_id, @decision.seen)}
  >
    <Icon name={icons.plus}/>
    "Add to my list"
  </button>
}
