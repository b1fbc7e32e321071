// A mover's changes to their own to-do list.
import calls { Edit, Seen }
import server/backend { Tx, User }
import server/private_rows { Private }
import ../share/deadlines { Deadline, Task, Timing }
import ./access
import ./state { most_todos, State, Todo, TodoList }

// A to-do in the mover's own words, as its form has it.
pub data Plan { task: Task, timing: Timing }

export mutation write(user: User, edit db: State, edit tx: Tx, plan: Plan) -> Text {
  id = tx.new_id()
  append(edit db, user, Todo { id, source: :own(plan.task), timing: plan.timing })
  id
}

export mutation update(user: User, edit db: State, id: Text, change: Edit<Plan>) -> Plan {
  saved = access.own_todo(db, user, id)
  task = saved.own_task() else fail calls.invalid("This to-do follows its entry.")
  plan = change.over(Plan { task, timing: saved.timing })
  put(edit db, user, Todo { ..saved, source: :own(plan.task), timing: plan.timing })
  plan
}

export mutation set_done(user: User, edit db: State, id: Text, is_done: Bool) {
  put(edit db, user, Todo { ..access.own_todo(db, user, id), is_done })
}

// `own_task` is what the mover saw of their own words, which they may have changed on another
// device.
export mutation remove(user: User, edit db: State, id: Text, own_task: Seen<Task?>) {
  own_task.check_unchanged(access.own_todo(db, user, id).own_task())
  save(edit db, user, access.own_todos(db, user).filter(todo => todo.id != id))
}

// ## To-dos from entries

// Adding one that's already on the list, as from a second screen, changes nothing.
export mutation add(user: User, edit db: State, edit tx: Tx, entry_id: Text, seen: Seen<Deadline>) {
  found = access.readable(db, user, entry_id) else fail access.no_longer_shared()
  deadline =
    found.entry.writing.deadline else fail calls.invalid("That entry no longer has a deadline.")
  seen.check_unchanged(deadline)
  if access.own_todos(db, user).any(todo => todo.entry_id() == entry_id) { return }
  append(edit db, user, Todo { id: tx.new_id(), source: :entry(entry_id), timing: deadline.timing })
  db.considered.put((user.id, entry_id), tx.now)
}

export mutation take_new_date(user: User, edit db: State, id: Text, offered: Seen<Timing>) {
  saved = access.own_todo(db, user, id)
  (_, deadline) = access.advice_for(db, user, saved)
    else fail calls.invalid("This advice is no longer available.")
  offered.check_unchanged(deadline.timing)
  put(edit db, user, Todo { ..saved, timing: deadline.timing })
}

// Gives a task to a to-do whose advice has gone. It no longer follows its entry after that.
export mutation make_own(user: User, edit db: State, id: Text, task: Task) {
  saved = access.own_todo(db, user, id)
  if saved.own_task() is not none {
    fail calls.invalid("You've already given this to-do a task.")
  }

  if access.advice_for(db, user, saved) is not none {
    fail calls.invalid("This advice is available again, so the to-do has its task back.")
  }

  put(edit db, user, Todo { ..saved, source: :own(task) })
}

// ## Saving

fn append(edit db: State, user: User, todo: Todo) {
  if access.own_diary(db, user) is none { fail calls.invalid("Add your dates first.") }
  var todos = access.own_todos(db, user)
  if todos.size >= most_todos {
    fail calls.invalid(
      "A list holds up to {most_todos} to-dos, done or not. Remove one to make room."
    )
  }

  todos.push(todo)
  save(edit db, user, todos)
}

fn put(edit db: State, user: User, changed: Todo) {
  todos = access.own_todos(db, user)
    .map(todo => if todo.id == changed.id { copy changed } else { copy todo })
  save(edit db, user, todos)
}

fn save(edit db: State, user: User, take todos: List<Todo>) {
  db.todo_lists.put(user.id, Private(user.id, TodoList { todos }))
}
