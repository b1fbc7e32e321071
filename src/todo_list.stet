// A mover's to-do list, as it's sent to them.
import time
import server/backend { Now, User }
import ../share/deadlines { Due, Task, Timing }
import ../share/progress { Progress }
import ./access
import ./diary
import ./state { State, Todo }

pub type Group = overdue | due_soon | later | done

pub type About = own(task: Task)

pub data Listed { key id: Text, about: About, timing: Timing, due: Due, group: Group }

pub data Agenda { today: time.Date, todos: List<Listed> }

// Gives none if they have no dates. The to-dos go by due date, and then in the order of adding.
export query mine(user: User, db: State, now: Now) -> Agenda? {
  progress = try diary.progress(user, db, now)
  todos = access.own_todos(db, user).map(todo => listed(progress, todo))
  Agenda { today: progress.today, todos: todos.sorted_by(it => it.due.date.day_number()) }
}

fn listed(progress: Progress, todo: Todo) -> Listed {
  due = todo.timing.due_for(progress)
  Listed {
    id: todo.id,
    about: match todo.source {
      :own(task) => :own(task)
    },
    timing: todo.timing,
    due,
    group: group_of(todo.is_done, time.days_between(progress.today, due.date)),
  }
}

fn group_of(is_done: Bool, days_left: Int) -> Group {
  if is_done { return :done }
  if days_left < 0 { return :overdue }
  if days_left <= 14 { :due_soon } else { :later }
}
