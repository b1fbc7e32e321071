// A mover's to-do list, as it's sent to them.
import time
import server/backend { Now, User }
import ../share/deadlines { Due, Task, Timing }
import ../share/progress { Progress }
import ./access
import ./access { Followed }
import ./account
import ./diary
import ./gist
import ./promises
import ./state { State, Todo }
import ./todo_promises

pub type Group = overdue | due_soon | later | done

// The writer's present milestone and days, where those aren't the ones that were added.
pub data Offer { timing: Timing, due: Due }

pub data Advice {
  entry_id: Text,
  task: Task,
  title: Text,
  writer: Text,
  offer: Offer?,
  has_changed_since_tick: Bool,
}

// `unavailable` holds nothing, so it can't say why.
pub type About = own(task: Task) | advice(Advice) | unavailable

pub data ShownTodo { key id: Text, about: About, timing: Timing, due: Due, group: Group }

// Gives none if they have no dates. The to-dos go by due date, and then in the order of adding.
export query mine(user: User, db: State, now: Now) -> List<ShownTodo>? {
  claim succeeds and (result is none) == (access.diary_of(db, user.id) is none)

  claim if succeeds
      and result is some(sent)
      and diary.progress(user, db, now) returns some(reader) {
    todo_promises.is_whole_list(db, user, reader, sent)
  }

  progress = try diary.progress(user, db, now)
  by_due_date(db, user, progress, access.todos_with_advice(db, user))
}

// The ids of the entries whose cards should say that they're on the list.
export query added_entries(user: User, db: State) -> List<Text> {
  claim succeeds and every id: Text {
    result.has(id)
      == (todo_promises.deadline_of(db, user, id) is not none
        and any todo in access.list_of(db, user.id) { todo.source == :entry(id) })
  }

  access.todos_with_advice(db, user).filter_map(followed => followed.advice?.0.id)
}

// This never reads db.entries or anyone's list, so privacy.stet needn't look inside it.
fn by_due_date(db: State, user: User, progress: Progress, all: [Followed]) -> List<ShownTodo> {
  all
    .map(followed => shown_todo(db, user, progress, followed))
    .sorted_by(it => it.due.date.day_number())
}

// Only the claim reads `_user`, to say whose timeline the advice is from.
fn shown_todo(db: State, _user: User, progress: Progress, followed: Followed) -> ShownTodo {
  claim if identical(followed.advice, access.advice_for(db, _user, followed.todo)) {
    todo_promises.shows(db, _user, progress, result, followed.todo)
  }

  todo = followed.todo
  due = todo.timing.due_for(progress)
  shown = about(db, progress, followed)
  is_done = todo.is_ticked and not (shown is :advice(advice) and advice.has_changed_since_tick)
  ShownTodo {
    id: todo.id,
    about: shown,
    timing: todo.timing,
    due,
    group: group_of(is_done, time.days_between(progress.today, due.date)),
  }
}

fn about(db: State, progress: Progress, followed: Followed) -> About {
  if followed.todo.own_task() is some(task) { return :own(task) }
  (found, deadline) = followed.advice else return :unavailable
  timing = deadline.timing
  :advice(Advice {
    entry_id: found.id,
    task: deadline.task,
    title: found.entry.writing.title,
    writer: account.name_of(db, found.writer_id),
    offer: if timing.is_same_as(followed.todo.timing) {
      none
    } else {
      Offer { timing, due: timing.due_for(progress) }
    },
    has_changed_since_tick: followed.todo.ticked_task is some(ticked)
      and ticked != gist.task_digest(deadline.task),
  })
}

fn group_of(is_done: Bool, days_left: Int) -> Group {
  if is_done { return :done }
  if days_left < 0 { return :overdue }
  if days_left <= 14 { :due_soon } else { :later }
}

// The harm that mustn't happen: a deadline that's stretched, or that drifts. Once a milestone has
// happened, a to-do is its own number of days from the date that its owner saved for that.
pub proof fn no_deadline_is_stretched(
  db: State,
  user: User,
  now: Moment,
  reader: Progress,
  shown: ShownTodo,
  todo: Todo,
) {
  require promises.is_own_progress(db, user, now, reader),
    todo_promises.shows(db, user, reader, shown, todo)
  claim access.diary_of(db, user.id) is some(own)
    and if Int(todo.timing.milestone) < Int(own.journey.stage) {
      (reached, due) =
        (own.journey.date_of(todo.timing.milestone).day_number(), shown.due.date.day_number())
      not shown.due.is_estimated
        and (if todo.timing.side is :after { due - reached } else { reached - due })
          == todo.timing.days
    }
}

// Nor may a list say that its owner did what they didn't. Whatever the writer has done since, a
// task that's under Done is the same as the one that was ticked, if one was showing.
pub proof fn no_other_task_is_done(
  db: State,
  user: User,
  reader: Progress,
  shown: ShownTodo,
  todo: Todo,
) {
  require todo_promises.shows(db, user, reader, shown, todo)
  claim if shown.group is :done {
    todo.is_ticked
      and if shown.about is :advice(advice) and todo.ticked_task is some(ticked) {
        todo_promises.digest_of(advice.task) == ticked
      }
  }
}

// Nothing that anyone else does moves a date. Only the user can change these rows, and whatever
// else differs between the two, each of their to-dos is due on the same day.
pub proof fn only_own_rows_set_a_date(
  db: State,
  other: State,
  user: User,
  now: Moment,
  readers: (Progress, Progress),
  shown: (ShownTodo, ShownTodo),
  todo: Todo,
) {
  require identical(access.diary_of(db, user.id), access.diary_of(other, user.id))
  require db.utc_offsets.row(user.id) == other.utc_offsets.row(user.id)
  require every id: Text {
    if db.entries.row(id)?.owner == user.id or other.entries.row(id)?.owner == user.id {
      identical(db.entries.row(id), other.entries.row(id))
    }
  }

  require promises.is_own_progress(db, user, now, readers.0),
    promises.is_own_progress(other, user, now, readers.1)
  require todo_promises.shows(db, user, readers.0, shown.0, todo),
    todo_promises.shows(other, user, readers.1, shown.1, todo)
  claim shown.0.due.date.day_number() == shown.1.due.date.day_number()

  // Only a writer's change to a ticked task can move it to another group, into or out of Done.
  claim shown.0.group == shown.1.group
    or ((shown.0.group is :done or shown.1.group is :done)
      and todo_promises.has_other_task(db, user, todo)
        != todo_promises.has_other_task(other, user, todo))

  prove every id: Text {
    promises.date_if_by(db, user, user.id, id) == promises.date_if_by(other, user, user.id, id)
  }

  prove promises.last_written(db, user, user.id) == promises.last_written(other, user, user.id)
}
