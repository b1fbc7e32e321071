// A mover's changes to their own to-do list.
import calls { Edit, Seen }
import server/backend { Tx, User }
import server/private_rows { Private }
import ../share/deadlines { Deadline, Task, Timing }
import ./access
import ./access { list_of }
import ./gist
import ./state { most_todos, State, Todo, TodoList }
import ./todo_promises { deadline_of, digest_of }

// A to-do in the mover's own words, as its form has it.
pub data Plan { task: Task, timing: Timing }

export mutation write(user: User, edit db: State, edit tx: Tx, plan: Plan) -> Text {
  spec before = list_of(old db, user.id)
  claim succeeds == (access.diary_of(old db, user.id) is not none and before.size < 200)
  claim if succeeds {
    list_of(db, user.id)
      == before + [Todo { id: result, source: :own(plan.task), timing: plan.timing }]
  }

  id = tx.new_id()
  append(edit db, user, Todo { id, source: :own(plan.task), timing: plan.timing })
  id
}

export mutation update(user: User, edit db: State, id: Text, change: Edit<Plan>) -> Plan {
  claim if is_missing(old db, user, id) {
    fails calls.CallError(refusal) and identical(refusal, access.not_on_list())
  }

  claim if succeeds {
    changes_only(
      old db,
      db,
      user,
      id,
      (was, now) => now == Todo { ..was, source: :own(result.task), timing: result.timing },
    )
  }

  saved = access.own_todo(db, user, id)
  task = saved.own_task() else fail calls.invalid("This to-do follows its entry.")
  plan = change.over(Plan { task, timing: saved.timing })
  revise(edit db, user, id, todo => Todo { ..todo, source: :own(plan.task), timing: plan.timing })
  plan
}

// Ticks or unticks a to-do. `seen_task` is the entry's task that the screen showed, if any. It
// isn't compared with the entry here, which may be hidden by now.
export mutation set_done(user: User, edit db: State, id: Text, is_done: Bool, seen_task: Task?) {
  claim if is_missing(old db, user, id) {
    fails calls.CallError(refusal) and identical(refusal, access.not_on_list())
  } else {
    succeeds
  }

  claim if succeeds {
    changes_only(old db, db, user, id, (was, now) => {
      now == Todo { ..was, is_ticked: is_done, ticked_task: now.ticked_task }
        and if is_done and seen_task is some(task) {
          now.ticked_task is some(digest) and digest_of(task) == digest
        } else {
          now.ticked_task is none
        }
    })
  }

  _ = access.own_todo(db, user, id)
  ticked_task = if is_done { seen_task.map(task => gist.task_digest(task)) } else { none }
  revise(edit db, user, id, todo => Todo { ..todo, is_ticked: is_done, ticked_task })
}

// `own_task` is what the mover saw of their own words, which they may have changed on another
// device.
export mutation remove(user: User, edit db: State, id: Text, own_task: Seen<Task?>) {
  claim if is_missing(old db, user, id) {
    fails calls.CallError(refusal) and identical(refusal, access.not_on_list())
  }

  claim if succeeds {
    list_of(db, user.id) == list_of(old db, user.id).filter(todo => todo.id != id)
  }

  own_task.check_unchanged(access.own_todo(db, user, id).own_task())
  save(edit db, user, access.own_todos(db, user).filter(todo => todo.id != id))
}

// ## To-dos from entries

// Adding one that's already on the list, as from a second screen, changes nothing.
export mutation add(user: User, edit db: State, edit tx: Tx, entry_id: Text, seen: Seen<Deadline>) {
  spec before = list_of(old db, user.id)
  claim if not access.may_read(old db, user, entry_id) {
    fails calls.CallError(refusal) and identical(refusal, access.no_longer_shared())
  }

  claim if succeeds { deadline_of(old db, user, entry_id) == seen.value }
  claim if succeeds {
    after = list_of(db, user.id)
    if before.any(todo => todo.source == :entry(entry_id)) {
      after == before
    } else {
      db.considered.row((user.id, entry_id)) is not none
        and after.last() is some(added)
        and after
          == before + [Todo { id: added.id, source: :entry(entry_id), timing: seen.value.timing }]
    }
  }

  found = access.readable(db, user, entry_id) else fail access.no_longer_shared()
  deadline =
    found.entry.writing.deadline else fail calls.invalid("That entry no longer has a deadline.")
  seen.check_unchanged(deadline)
  if access.own_todos(db, user).any(todo => todo.entry_id() == entry_id) { return }
  append(edit db, user, Todo { id: tx.new_id(), source: :entry(entry_id), timing: deadline.timing })
  db.considered.put((user.id, entry_id), tx.now)
}

export mutation take_new_date(user: User, edit db: State, id: Text, offered: Seen<Timing>) {
  claim if is_missing(old db, user, id) {
    fails calls.CallError(refusal) and identical(refusal, access.not_on_list())
  }

  claim if succeeds {
    changes_only(old db, db, user, id, (was, now) => now == Todo { ..was, timing: offered.value })
  }

  saved = access.own_todo(db, user, id)
  (_, deadline) = access.advice_for(db, user, saved)
    else fail calls.invalid("This advice is no longer available.")
  offered.check_unchanged(deadline.timing)
  revise(edit db, user, id, todo => Todo { ..todo, timing: deadline.timing })
}

// Gives a task to a to-do whose advice has gone. It no longer follows its entry after that.
export mutation make_own(user: User, edit db: State, id: Text, task: Task) {
  claim if is_missing(old db, user, id) {
    fails calls.CallError(refusal) and identical(refusal, access.not_on_list())
  }

  claim if succeeds {
    changes_only(old db, db, user, id, (was, now) => now == Todo { ..was, source: :own(task) })
  }

  saved = access.own_todo(db, user, id)
  if saved.own_task() is not none {
    fail calls.invalid("You've already given this to-do a task.")
  }

  if access.advice_for(db, user, saved) is not none {
    fail calls.invalid("This advice is available again, so the to-do has its task back.")
  }

  revise(edit db, user, id, todo => Todo { ..todo, source: :own(task) })
}

// ## Saving

fn append(edit db: State, user: User, todo: Todo) {
  if access.own_diary(db, user) is none { fail calls.invalid("Add your dates first.") }
  var todos = access.own_todos(db, user)
  if todos.size >= most_todos {
    fail calls.invalid(
      "A list holds up to {most_todos} to-dos, done or not. Remove one to make room."
    )
  }

  todos.push(todo)
  save(edit db, user, todos)
}

fn revise(edit db: State, user: User, id: Str, revised: fn(Todo) -> Todo) {
  todos =
    access.own_todos(db, user).map(todo => if todo.id == id { revised(todo) } else { copy todo })
  save(edit db, user, todos)
}

fn save(edit db: State, user: User, take todos: List<Todo>) {
  db.todo_lists.put(user.id, Private(user.id, TodoList { todos }))
}

// ## Words for the claims

// It may be someone else's, or nobody's.
spec fn is_missing(db: State, user: User, id: Str) -> Bool {
  list_of(db, user.id).all(todo => todo.id != id)
}

// Every to-do keeps its place. The one with this id changes as `is_right` says, and no other does.
spec fn changes_only(
  before: State,
  after: State,
  user: User,
  id: Str,
  is_right: fn(Todo, Todo) -> Bool,
) -> Bool {
  (was, now) = (list_of(before, user.id), list_of(after, user.id))
  was.size == now.size and every i in 0..was.size {
    if was[i].id == id { is_right(was[i], now[i]) } else { now[i] == was[i] }
  }
}
