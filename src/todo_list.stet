// A mover's to-do list, as it's sent to them.
import time
import server/backend { Now, User }
import ../share/deadlines { Due, Task, Timing }
import ../share/progress { Progress }
import ./access
import ./account
import ./diary
import ./promises
import ./state { State, Todo }
import ./todo_promises

pub type Group = overdue | due_soon | later | done

// The writer's present milestone and days, where those aren't the ones that were added.
pub data Offer { timing: Timing, due: Due }

pub data Advice { entry_id: Text, task: Task, title: Text, writer: Text, offer: Offer? }

// `unavailable` holds nothing, so it can't say why.
pub type About = own(task: Task) | advice(Advice) | unavailable

pub data Listed { key id: Text, about: About, timing: Timing, due: Due, group: Group }

// Gives none if they have no dates. The to-dos go by due date, and then in the order of adding.
export query mine(user: User, db: State, now: Now) -> List<Listed>? {
  claim succeeds and (result is none) == (access.diary_of(db, user.id) is none)

  // It has just the user's own to-dos, each dated from their own milestones.
  claim if succeeds
      and result is some(sent)
      and diary.progress(user, db, now) returns some(reader) {
    todos = access.list_of(db, user.id)
    sent.size == todos.size
      and (every listed in sent {
        any todo in todos { todo_promises.shows(db, user, reader, listed, todo) }
      })
      and every todo in todos {
        any listed in sent { todo_promises.shows(db, user, reader, listed, todo) }
      }
  }

  claim succeeds
    and if result is some(sent) {
      every i in 1..sent.size {
        sent[i - 1].due.date.day_number() <= sent[i].due.date.day_number()
      }
    }

  progress = try diary.progress(user, db, now)
  todos = access.own_todos(db, user).map(todo => listed(db, user, progress, todo))
  todos.sorted_by(it => it.due.date.day_number())
}

// The ids of the entries whose cards should say that they're on the list.
export query added_entries(user: User, db: State) -> List<Text> {
  claim succeeds and every id: Text {
    result.has(id)
      == (todo_promises.deadline_of(db, user, id) is not none
        and any todo in access.list_of(db, user.id) { todo.source == :entry(id) })
  }

  access.own_todos(db, user).filter_map(todo => access.advice_for(db, user, todo)?.0.id)
}

fn listed(db: State, user: User, progress: Progress, todo: Todo) -> Listed {
  claim todo_promises.shows(db, user, progress, result, todo)

  due = todo.timing.due_for(progress)
  Listed {
    id: todo.id,
    about: about(db, user, progress, todo),
    timing: todo.timing,
    due,
    group: group_of(todo.is_done, time.days_between(progress.today, due.date)),
  }
}

fn about(db: State, user: User, progress: Progress, todo: Todo) -> About {
  claim todo_promises.describes(db, user, progress, result, todo)

  if todo.own_task() is some(task) { return :own(task) }
  (found, deadline) = access.advice_for(db, user, todo) else return :unavailable
  timing = deadline.timing
  :advice(Advice {
    entry_id: found.id,
    task: deadline.task,
    title: found.entry.writing.title,
    writer: account.name_of(db, found.writer_id),
    offer: if timing.is_same_as(todo.timing) {
      none
    } else {
      Offer { timing, due: timing.due_for(progress) }
    },
  })
}

fn group_of(is_done: Bool, days_left: Int) -> Group {
  if is_done { return :done }
  if days_left < 0 { return :overdue }
  if days_left <= 14 { :due_soon } else { :later }
}

// The harm that mustn't happen: a deadline that's stretched, or that drifts. Once a milestone has
// happened, a to-do is its own number of days from the date that its owner saved for that.
pub proof fn no_deadline_is_stretched(
  db: State,
  user: User,
  now: Moment,
  reader: Progress,
  shown: Listed,
  todo: Todo,
) {
  require promises.is_own_progress(db, user, now, reader),
    todo_promises.shows(db, user, reader, shown, todo)
  claim access.diary_of(db, user.id) is some(own)
    and if Int(todo.timing.milestone) < Int(own.journey.stage) {
      (reached, due) =
        (own.journey.date_of(todo.timing.milestone).day_number(), shown.due.date.day_number())
      not shown.due.is_estimated
        and (if todo.timing.side is :after { due - reached } else { reached - due })
          == todo.timing.days
    }
}
