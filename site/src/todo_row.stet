// One to-do, as To do and Today show it.
import calls
import icons { Icon }
import widgets/dialog
import ../../share/deadlines { Task }
import ../../src/todo_list { About, Listed }
import ../../src/todos
import ./wording

// `children` are its buttons.
pub view TodoRow(todo: Listed, children: view()) {
  // A tick shows at once, and goes back by itself if the server refuses it.
  live is_done = Server.todos.set_done.pending_for(todo.id)?.is_done else (todo.group is :done)

  <li class="todo" class.is-done={@is_done}>
    <div>
      <label>
        <input
          type="checkbox"
          checked={@is_done}
          on.change={Server.todos.set_done(todo.id, checked)}
        />
        <span class="task">{name_of(todo.about)}</span>
      </label>
      <p>
        <span class="due" class.danger={todo.group is :overdue}>{wording.due(todo.due)}</span>
        " · {wording.timing(todo.timing)}"
      </p>
    </div>
    <div class="task-buttons">children()</div>
  </li>
}

fn name_of(about: About) -> Text {
  match about {
    :own(task) => task
    :advice(advice) => advice.task
    :unavailable => "This advice is no longer available"
  }
}

pub fn own_task(about: About) -> Task? {
  if about is :own(task) { task } else { none }
}

pub view RemoveButton(todo: Listed) {
  live name = name_of(todo.about)
  live decision = calls.deciding_on(own_task(todo.about))

  <button
    class="ghost icon small"
    aria-label="Remove {@name}"
    on.click={
      if await dialog.confirm("Remove this to-do?", @name, accept: "Remove", is_destructive: true) {
        await Server.todos.remove(todo.id, @decision.seen)
      }
    }
  >
    <Icon name={icons.trash}/>
  </button>
}
