// One to-do, as To do and Today show it.
import calls
import icons { Icon }
import widgets/dialog
import ../../share/deadlines { Task }
import ../../src/todo_list { About, ShownTodo, Offer }
import ../../src/todos
import ./typed_text { isolated, Typed }
import ./wording

// `children` are its buttons.
pub view TodoRow(todo: ShownTodo, children: view()) {
  // A tick shows at once, and goes back by itself if the server refuses it.
  live is_done = Server.todos.set_done.pending_for(todo.id)?.is_done else (todo.group is :done)

  <li class="todo" class.is-done={@is_done}>
    <div>
      <label>
        <input
          type="checkbox"
          checked={@is_done}
          on.change={Server.todos.set_done(todo.id, checked, advised_task(todo.about))}
        />
        <span class="task" class.unavailable={todo.about is :unavailable}>
          <Typed text={name_of(todo.about)}/>
        </span>
      </label>
      <p>
        <span class="due" class.danger={todo.group is :overdue}>{wording.due(todo.due)}</span>
        " · {wording.timing(todo.timing)}"
      </p>
      if todo.about is :advice(advice) {
        <EntryLink id={advice.entry_id} title={advice.title} writer={advice.writer}/>
        if advice.has_changed_since_tick {
          <div class="alert warning note"><p>"Its task has changed since you ticked it."</p></div>
        }
        if advice.offer is some(offer) { <NewDate id={todo.id} offer={offer}/> }
      }
    </div>
    <div class="task-buttons">children()</div>
  </li>
}

pub view EntryLink(id: Text, title: Str, writer: Str) {
  <p class="source"><a href="/entries/{id}"><Typed text={title}/></a>" · "<Typed text={writer}/></p>
}

view NewDate(id: Text, offer: Offer) {
  live decision = calls.deciding_on(offer.timing)

  <div class="alert warning note offer">
    <p>
      "The writer has changed this deadline. It's now {wording.timing(offer.timing).lower_ascii()}."
    </p>
    <button class="small" on.click={await Server.todos.take_new_date(id, @decision.seen)}>
      "Move to {wording.due_date(offer.due)}"
    </button>
  </div>
}

fn name_of(about: About) -> Text {
  match about {
    :own(task) => task
    :advice(advice) => advice.task
    :unavailable => "This advice is no longer available"
  }
}

fn advised_task(about: About) -> Task? {
  if about is :advice(advice) { advice.task } else { none }
}

pub fn own_task(about: About) -> Task? {
  if about is :own(task) { task } else { none }
}

pub view RemoveButton(todo: ShownTodo) {
  live name = name_of(todo.about)
  live decision = calls.deciding_on(own_task(todo.about))

  <button
    class="ghost icon small"
    aria-label="Remove {@name}"
    on.click={
      if await dialog.confirm(
        "Remove this to-do?",
        isolated(@name),
        accept: "Remove",
        is_destructive: true,
      ) {
        await Server.todos.remove(todo.id, @decision.seen)
      }
    }
  >
    <Icon name={icons.trash}/>
  </button>
}
