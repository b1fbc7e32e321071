// The words that the claims about to-dos and suggestions use. They're written from NOTES.md, in
// terms of what's saved. None of this runs, so keep it apart from the code that it judges.
import server/backend { User }
import ../share/deadlines { Deadline, Due, Timing }
import ../share/progress { Progress }
import ./access { may_read, saved }
import ./state { State, Todo }
import ./suggestions { Suggested, Suggestion }
import ./todo_list { About, Listed }

// ## Due dates

spec fn signed_days(timing: Timing) -> Int {
  match timing.side {
    :before => -timing.days
    :after => timing.days
  }
}

pub spec fn due_day(reader: Progress, timing: Timing) -> Int {
  reader.course.days[Int(timing.milestone)] + signed_days(timing)
}

pub spec fn is_due(reader: Progress, timing: Timing, due: Due) -> Bool {
  due.date.day_number() == due_day(reader, timing)
    and due.is_estimated == (Int(timing.milestone) >= Int(reader.journey.stage))
}

// The entry's deadline, if it has one and is on the user's timeline.
pub spec fn deadline_of(db: State, user: User, entry_id: Str) -> Deadline? {
  if may_read(db, user, entry_id) { (try saved(db, entry_id)).entry.writing.deadline } else { none }
}

// ## A list

// It has just the user's own to-dos, by due date.
pub spec fn is_whole_list(db: State, user: User, reader: Progress, sent: [Listed]) -> Bool {
  opaque
  todos = access.list_of(db, user.id)
  sent.size == todos.size
    and (every listed in sent {
      any todo in todos { shows(db, user, reader, listed, todo) }
    })
    and (every todo in todos {
      any listed in sent { shows(db, user, reader, listed, todo) }
    })
    and every i in 1..sent.size {
      sent[i - 1].due.date.day_number() <= sent[i].due.date.day_number()
    }
}

pub spec fn shows(db: State, user: User, reader: Progress, listed: Listed, todo: Todo) -> Bool {
  opaque
  days_left = due_day(reader, todo.timing) - reader.today.day_number()
  listed.id == todo.id
    and listed.timing == todo.timing
    and is_due(reader, todo.timing, listed.due)
    and describes(db, user, reader, listed.about, todo)
    and match listed.group {
      :overdue => not todo.is_done and days_left < 0
      :due_soon => not todo.is_done and 0 <= days_left <= 14
      :later => not todo.is_done and days_left > 14
      :done => todo.is_done
    }
}

// It has the entry's present words, or else nothing at all.
pub spec fn describes(db: State, user: User, reader: Progress, about: About, todo: Todo) -> Bool {
  opaque
  match todo.source {
    :own(task) => about is :own(shown) and shown == task
    :entry(id) => {
      deadline = deadline_of(db, user, id) else return about is :unavailable
      is_moved = deadline.timing.milestone != todo.timing.milestone
        or signed_days(deadline.timing) != signed_days(todo.timing)
      about is :advice(advice)
        and advice.entry_id == id
        and advice.task == deadline.task
        and saved(db, id)?.entry.writing.title == advice.title
        and if advice.offer is some(offer) {
          is_moved and offer.timing == deadline.timing and is_due(reader, offer.timing, offer.due)
        } else {
          not is_moved
        }
    }
  }
}

// ## Suggestions

pub spec fn is_suggestible(db: State, user: User, reader: Progress, entry_id: Str) -> Bool {
  opaque
  deadline = deadline_of(db, user, entry_id) else return false
  today = reader.today.day_number()
  saved(db, entry_id)?.writer_id != user.id
    and today - 7 <= due_day(reader, deadline.timing) <= today + 30
    and (deadline.province is none
      or deadline.province == access.diary_of(db, user.id)?.profile.province)
    and db.considered.row((user.id, entry_id)) is none
}

pub spec fn is_true_suggestion(db: State, user: User, reader: Progress, sent: Suggestion) -> Bool {
  opaque
  is_suggestible(db, user, reader, sent.entry_id)
    and deadline_of(db, user, sent.entry_id) == sent.deadline
    and saved(db, sent.entry_id)?.entry.writing.title == sent.title
    and is_due(reader, sent.deadline.timing, sent.due)
}

// The earliest due comes first, then the most thanked, and then by id, which is the order of
// adding.
pub spec fn may_precede(db: State, user: User, reader: Progress, first: Str, second: Str) -> Bool {
  opaque
  a = deadline_of(db, user, first) else return false
  b = deadline_of(db, user, second) else return false
  (a_day, b_day) = (due_day(reader, a.timing), due_day(reader, b.timing))
  (a_thanks, b_thanks) = (db.thanks.count_under(first), db.thanks.count_under(second))
  a_day < b_day
    or (a_day == b_day and (a_thanks > b_thanks or (a_thanks == b_thanks and first < second)))
}

// They're in order, and any other that meets the rules comes after them, and is counted in `more`.
pub spec fn are_first_suggestions(
  db: State,
  user: User,
  reader: Progress,
  count: Int,
  sent: Suggested,
) -> Bool {
  opaque
  first = sent.first
  total = access.all_readable(db, user).count(found => is_suggestible(db, user, reader, found.id))
  first.size == min(count, total)
    and sent.more == total - first.size
    and (every j in 0..first.size {
      is_true_suggestion(db, user, reader, first[j]) and every i in 0..j {
        may_precede(db, user, reader, first[i].entry_id, first[j].entry_id)
      }
    })
    and every id: Text {
      if is_suggestible(db, user, reader, id) and first.all(it => it.entry_id != id) {
        every it in first { may_precede(db, user, reader, it.entry_id, id) }
      }
    }
}
