// A mover's to-do list, as it's sent to them.
import time
import server/backend { Now, User }
import ../share/deadlines { Due, Task, Timing }
import ../share/progress { Progress }
import ./access
import ./account
import ./diary
import ./state { State, Todo }

pub type Group = overdue | due_soon | later | done

// The writer's present milestone and days, where those aren't the ones that were added.
pub data Offer { timing: Timing, due: Due }

pub data Advice { entry_id: Text, task: Task, title: Text, writer: Text, offer: Offer? }

// `unavailable` holds nothing, so it can't say why.
pub type About = own(task: Task) | advice(Advice) | unavailable

pub data Listed { key id: Text, about: About, timing: Timing, due: Due, group: Group }

// Gives none if they have no dates. The to-dos go by due date, and then in the order of adding.
export query mine(user: User, db: State, now: Now) -> List<Listed>? {
  progress = try diary.progress(user, db, now)
  todos = access.own_todos(db, user).map(todo => listed(db, user, progress, todo))
  todos.sorted_by(it => it.due.date.day_number())
}

// The ids of the entries whose cards should say that they're on the list.
export query added_entries(user: User, db: State) -> List<Text> {
  access.own_todos(db, user).filter_map(todo => access.advice_for(db, user, todo)?.0.id)
}

fn listed(db: State, user: User, progress: Progress, todo: Todo) -> Listed {
  due = todo.timing.due_for(progress)
  Listed {
    id: todo.id,
    about: about(db, user, progress, todo),
    timing: todo.timing,
    due,
    group: group_of(todo.is_done, time.days_between(progress.today, due.date)),
  }
}

fn about(db: State, user: User, progress: Progress, todo: Todo) -> About {
  if todo.own_task() is some(task) { return :own(task) }
  (found, deadline) = access.advice_for(db, user, todo) else return :unavailable
  timing = deadline.timing
  :advice(Advice {
    entry_id: found.id,
    task: deadline.task,
    title: found.entry.writing.title,
    writer: account.name_of(db, found.writer_id),
    offer: if timing.is_same_as(todo.timing) {
      none
    } else {
      Offer { timing, due: timing.due_for(progress) }
    },
  })
}

fn group_of(is_done: Bool, days_left: Int) -> Group {
  if is_done { return :done }
  if days_left < 0 { return :overdue }
  if days_left <= 14 { :due_soon } else { :later }
}
