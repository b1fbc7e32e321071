// The words that the claims about to-dos and suggestions use. They're written from NOTES.md, in
// terms of what's saved. None of this runs, so keep it apart from the code that it judges.
import sha256
import text_search
import unicode
import server/backend { User }
import ../share/deadlines { Deadline, Due, Timing }
import ../share/progress { Progress }
import ./access { may_read, saved }
import ./gist { Gist }
import ./state { State, Todo }
import ./suggestions { Suggested, Suggestion }
import ./todo_list { About, ShownTodo }

// ## Due dates

spec fn signed_days(timing: Timing) -> Int {
  match timing.side {
    :before => -timing.days
    :after => timing.days
  }
}

pub spec fn due_day(reader: Progress, timing: Timing) -> Int {
  reader.course.days[Int(timing.milestone)] + signed_days(timing)
}

pub spec fn is_due(reader: Progress, timing: Timing, due: Due) -> Bool {
  due.date.day_number() == due_day(reader, timing)
    and due.is_estimated == (Int(timing.milestone) >= Int(reader.journey.stage))
}

// The entry's deadline, if it has one and is on the user's timeline.
pub spec fn deadline_of(db: State, user: User, entry_id: Str) -> Deadline? {
  if may_read(db, user, entry_id) { (try saved(db, entry_id)).entry.writing.deadline } else { none }
}

// ## A list

// It has just the user's own to-dos, by due date.
pub spec fn is_whole_list(db: State, user: User, reader: Progress, sent: [ShownTodo]) -> Bool {
  opaque
  todos = access.list_of(db, user.id)
  sent.size == todos.size
    and (every listed in sent {
      any todo in todos { shows(db, user, reader, listed, todo) }
    })
    and (every todo in todos {
      any listed in sent { shows(db, user, reader, listed, todo) }
    })
    and every i in 1..sent.size {
      sent[i - 1].due.date.day_number() <= sent[i].due.date.day_number()
    }
}

pub spec fn shows(db: State, user: User, reader: Progress, listed: ShownTodo, todo: Todo) -> Bool {
  opaque
  days_left = due_day(reader, todo.timing) - reader.today.day_number()
  is_done = todo.is_ticked and not has_other_task(db, user, todo)
  listed.id == todo.id
    and listed.timing == todo.timing
    and is_due(reader, todo.timing, listed.due)
    and describes(db, user, reader, listed.about, todo)
    and match listed.group {
      :overdue => not is_done and days_left < 0
      :due_soon => not is_done and 0 <= days_left <= 14
      :later => not is_done and days_left > 14
      :done => is_done
    }
}

// It was ticked with one task showing, and now shows a different one.
pub spec fn has_other_task(db: State, user: User, todo: Todo) -> Bool {
  todo.ticked_task is some(ticked)
    and todo.source is :entry(id)
    and deadline_of(db, user, id) is some(deadline)
    and digest_of(deadline.task) != ticked
}

// It has the entry's present words, or else nothing at all.
pub spec fn describes(db: State, user: User, reader: Progress, about: About, todo: Todo) -> Bool {
  opaque
  match todo.source {
    :own(task) => about is :own(shown) and shown == task
    :entry(id) => {
      deadline = deadline_of(db, user, id) else return about is :unavailable
      is_moved = deadline.timing.milestone != todo.timing.milestone
        or signed_days(deadline.timing) != signed_days(todo.timing)
      about is :advice(advice)
        and advice.entry_id == id
        and advice.task == deadline.task
        and advice.has_changed_since_tick == has_other_task(db, user, todo)
        and saved(db, id)?.entry.writing.title == advice.title
        and if advice.offer is some(offer) {
          is_moved and offer.timing == deadline.timing and is_due(reader, offer.timing, offer.due)
        } else {
          not is_moved
        }
    }
  }
}

// ## Deadlines that are the same

// That this ignores just case, accents and extra spaces is only tested. It's optional because a
// proof doesn't know that these calls return.
fn plain_wording(task: Str) -> Text? { unicode.words(text_search.fold(task)).join(" ") }

pub fn digest_of(task: Str) -> [u8; 32]? { sha256.sha256(try plain_wording(task)) }

pub spec fn gist_of(task: Str, timing: Timing) -> Gist? {
  opaque
  wording = try plain_wording(task)
  Gist { wording, milestone: timing.milestone, days_after: signed_days(timing) }
}

// What the entry says now, if it's on the user's timeline.
pub spec fn gist_of_entry(db: State, user: User, entry_id: Str) -> Gist? {
  opaque
  deadline = try deadline_of(db, user, entry_id)
  gist_of(deadline.task, deadline.timing)
}

pub spec fn gist_of_todo(db: State, user: User, todo: Todo) -> Gist? {
  opaque
  match todo.source {
    :own(task) => gist_of(task, todo.timing)
    :entry(id) => gist_of((try deadline_of(db, user, id)).task, todo.timing)
  }
}

// The same, from what the user is sent.
pub spec fn gist_of_listed(listed: ShownTodo) -> Gist? {
  match listed.about {
    :own(task) => gist_of(task, listed.timing)
    :advice(advice) => gist_of(advice.task, listed.timing)
    :unavailable => none
  }
}

// The user has added or dismissed an entry that says this, or has it on their list.
pub spec fn is_known(db: State, user: User, gist: Gist) -> Bool {
  opaque
  (any id: Text {
    db.considered.row((user.id, id)) is not none and gist_of_entry(db, user, id) == gist
  }) or any todo in access.list_of(db, user.id) { gist_of_todo(db, user, todo) == gist }
}

// ## Suggestions

// It would be suggested if nothing else were the same.
pub spec fn is_suggestible(db: State, user: User, reader: Progress, entry_id: Str) -> Bool {
  opaque
  deadline = deadline_of(db, user, entry_id) else return false
  today = reader.today.day_number()
  saved(db, entry_id)?.writer_id != user.id
    and today - 7 <= due_day(reader, deadline.timing) <= today + 30
    and (deadline.province is none
      or deadline.province == access.diary_of(db, user.id)?.profile.province)
    and db.considered.row((user.id, entry_id)) is none
}

// It isn't known, and is the first of those that are the same.
pub spec fn is_suggested(db: State, user: User, reader: Progress, entry_id: Str) -> Bool {
  opaque
  gist = gist_of_entry(db, user, entry_id) else return false
  is_suggestible(db, user, reader, entry_id) and not is_known(db, user, gist) and every id: Text {
    if is_suggestible(db, user, reader, id) and gist_of_entry(db, user, id) == gist {
      not may_precede(db, user, reader, id, entry_id)
    }
  }
}

pub spec fn is_true_suggestion(db: State, user: User, reader: Progress, sent: Suggestion) -> Bool {
  opaque
  is_suggested(db, user, reader, sent.entry_id)
    and deadline_of(db, user, sent.entry_id) == sent.deadline
    and saved(db, sent.entry_id)?.entry.writing.title == sent.title
    and is_due(reader, sent.deadline.timing, sent.due)
}

// The earliest due comes first, then the most thanked, and then by id, which is the order of
// adding.
pub spec fn may_precede(db: State, user: User, reader: Progress, first: Str, second: Str) -> Bool {
  opaque
  a = deadline_of(db, user, first) else return false
  b = deadline_of(db, user, second) else return false
  (a_day, b_day) = (due_day(reader, a.timing), due_day(reader, b.timing))
  (a_thanks, b_thanks) = (db.thanks.count_under(first), db.thanks.count_under(second))
  a_day < b_day
    or (a_day == b_day and (a_thanks > b_thanks or (a_thanks == b_thanks and first < second)))
}

// They're in order, and any other that meets the rules comes after them, and is counted in `more`.
pub spec fn are_first_suggestions(
  db: State,
  user: User,
  reader: Progress,
  count: Int,
  sent: Suggested,
) -> Bool {
  opaque
  first = sent.first
  total = access.all_readable(db, user).count(found => is_suggested(db, user, reader, found.id))
  first.size == min(count, total)
    and sent.more == total - first.size
    and (every j in 0..first.size {
      is_true_suggestion(db, user, reader, first[j]) and every i in 0..j {
        may_precede(db, user, reader, first[i].entry_id, first[j].entry_id)
      }
    })
    and every id: Text {
      if is_suggested(db, user, reader, id) and first.all(it => it.entry_id != id) {
        every it in first { may_precede(db, user, reader, it.entry_id, id) }
      }
    }
}

// No deadline is lost among its copies. Unless the user knows of it, one of them is suggested.
pub spec fn loses_no_deadline(db: State, user: User, reader: Progress) -> Bool {
  opaque
  every id: Text {
    if is_suggestible(db, user, reader, id) {
      gist_of_entry(db, user, id) is some(gist)
        and (is_known(db, user, gist) or any shown: Text {
          is_suggested(db, user, reader, shown) and gist_of_entry(db, user, shown) == gist
        })
    }
  }
}
