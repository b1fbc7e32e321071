// Other people's deadlines that are near for the reader, from any stage of their timeline.
import calls
import time
import server/backend { Now, User }
import ../share/deadlines { Deadline, Due }
import ../share/profile { Province }
import ../share/progress { Progress }
import ./access
import ./access { Followed, Readable }
import ./account
import ./diary
import ./gist { Gist }
import ./state { State }
import ./todo_promises { are_first_suggestions, is_suggestible, may_precede }

pub data Suggestion { key entry_id: Text, deadline: Deadline, due: Due, title: Text, writer: Text }

// `more` is how many come after these.
pub data Suggested { first: List<Suggestion>, more: Int }

// There may be thousands, so this only copies an entry's words for the `count` that it sends. It
// gives none if the reader has no dates.
export query first(user: User, db: State, now: Now, count: Size) -> Suggested? {
  claim succeeds and (result is none) == (access.diary_of(db, user.id) is none)

  claim if succeeds
      and result is some(sent)
      and diary.progress(user, db, now) returns some(reader) {
    are_first_suggestions(db, user, reader, count, sent)
  }

  progress = try diary.progress(user, db, now)
  province = (try access.own_diary(db, user)).profile.province
  near = ranked(db, user, progress, province, access.unconsidered_entries(db, user))
  known = known_gists(access.considered_entries(db, user), access.todos_with_advice(db, user))
  first_of(db, user, progress, without_repeats(near, known), count)
}

// "Not for me". This isn't called `id`, since the server's log would show that.
export mutation dismiss(user: User, edit db: State, now: Now, entry_id: Text) {
  claim if succeeds {
    every reader: Progress { not is_suggestible(db, user, reader, entry_id) }
  }

  claim if not access.may_read(old db, user, entry_id) {
    fails calls.CallError(refusal) and identical(refusal, access.no_longer_shared())
  }

  access.check_may_respond(db, user, entry_id)
  db.considered.put((user.id, entry_id), now)
}

data Candidate { source: Readable, due: Due, thanks: Int }

const days_behind = 7
const days_ahead = 30

// This never reads db.entries or db.considered, so privacy.stet needn't look inside it.
fn ranked(
  db: State,
  user: User,
  progress: Progress,
  province: Province,
  entries: [Readable],
) -> List<Candidate> {
  proved require identical(entries, access.all_unconsidered(db, user))
    and entries.all_distinct(found => found.id)
  proved require access.diary_of(db, user.id)?.profile.province == province
  claim are_all_candidates(db, user, progress, result)

  prove every found in entries {
    access.is_on_timeline(db, user, found) and db.considered.row((user.id, found.id)) is none
  }

  prove every id: Text {
    if is_suggestible(db, user, progress, id) {
      any found in entries { found.id == id }
    }
  }

  prove entries.count(found => is_suggestible(db, user, progress, found.id))
    == access.all_readable(db, user).count(found => is_suggestible(db, user, progress, found.id))
  suited = entries.filter(found => suits(user, progress, province, found))
  prove suited.all_distinct(found => found.id)
  prove every found in suited { is_suggestible(db, user, progress, found.id) }
  prove every id: Text {
    if is_suggestible(db, user, progress, id) {
      any found in suited { found.id == id }
    }
  }

  prove suited.size == entries.count(found => is_suggestible(db, user, progress, found.id))
  var near = suited.map(found => candidate(db, progress, found))
  prove every it in near { is_candidate(db, user, progress, it) }
  prove every id: Text {
    if is_suggestible(db, user, progress, id) {
      any it in near { it.source.id == id }
    }
  }

  prove near.all_distinct(it => it.source.id)
  near.sort_by(it => (it.due.date.day_number(), -it.thanks, it.source.id[..]))
  prove near.all_distinct(it => it.source.id)
  prove every it in near { is_candidate(db, user, progress, it) }
  prove every j in 0..near.size {
    every i in 0..j {
      may_precede(db, user, progress, near[i].source.id, near[j].source.id)
    }
  } by {
    sorted_pair_is_in_order(db, user, progress, near[i], near[j])
  }

  near
}

// The deadlines that the reader has added or dismissed, or has on their list.
fn known_gists(considered: [Readable], todos: [Followed]) -> List<Gist> {
  considered.filter_map(entry_gist) + todos.filter_map(todo_gist)
}

fn entry_gist(found: Readable) -> Gist? {
  deadline = try found.entry.writing.deadline
  Gist(deadline.task, deadline.timing)
}

// A to-do shows its entry's present task, if any, but its own milestone and days.
fn todo_gist(followed: Followed) -> Gist? {
  task = followed.todo.own_task() else (try followed.advice).1.task
  Gist(task, followed.todo.timing)
}

// Keeps the first of each that's the same, unless it's already known.
fn without_repeats(near: [Candidate], known: [Gist]) -> List<Candidate> {
  var seen = Set.of(known), kept = List<Candidate>()
  for it in near {
    gist = entry_gist(it.source) else panic("every candidate has a deadline")
    if seen.put(gist) { kept.push(it) }
  }

  kept
}

fn first_of(db: State, user: User, reader: Progress, near: [Candidate], count: Size) -> Suggested {
  proved require are_all_candidates(db, user, reader, near)
  claim are_first_suggestions(db, user, reader, count, result)

  sent = min(count, near.size)
  Suggested {
    first: near[..sent].map(it => suggestion(db, user, reader, it)),
    more: near.size - sent,
  }
}

fn suits(user: User, progress: Progress, province: Province, found: Readable) -> Bool {
  deadline = found.entry.writing.deadline else return false
  days_left = time.days_between(progress.today, deadline.timing.due_for(progress).date)
  found.writer_id != user.id
    and (deadline.province else province) == province
    and -days_behind <= days_left <= days_ahead
}

fn candidate(db: State, progress: Progress, source: Readable) -> Candidate {
  deadline = source.entry.writing.deadline else panic("only an entry with a deadline suits")
  Candidate {
    source,
    due: deadline.timing.due_for(progress),
    thanks: db.thanks.count_under(source.id),
  }
}

fn suggestion(db: State, _user: User, _reader: Progress, chosen: Candidate) -> Suggestion {
  claim result.entry_id == chosen.source.id
  claim if is_candidate(db, _user, _reader, chosen) {
    todo_promises.is_true_suggestion(db, _user, _reader, result)
  }

  source = chosen.source
  Suggestion {
    entry_id: source.id,
    deadline: source.entry.writing.deadline else panic("every candidate has a deadline"),
    due: chosen.due,
    title: source.entry.writing.title,
    writer: account.name_of(db, source.writer_id),
  }
}

// ## Steps in the proof

spec fn are_all_candidates(db: State, user: User, reader: Progress, near: [Candidate]) -> Bool {
  opaque
  (every it in near { is_candidate(db, user, reader, it) })
    and near.all_distinct(it => it.source.id)
    and near.size
      == access.all_readable(db, user).count(found => is_suggestible(db, user, reader, found.id))
    and (every id: Text {
      if is_suggestible(db, user, reader, id) {
        any it in near { it.source.id == id }
      }
    })
    and every j in 0..near.size {
      every i in 0..j {
        may_precede(db, user, reader, near[i].source.id, near[j].source.id)
      }
    }
}

spec fn is_candidate(db: State, user: User, reader: Progress, it: Candidate) -> Bool {
  opaque
  access.is_on_timeline(db, user, it.source)
    and is_suggestible(db, user, reader, it.source.id)
    and it.source.entry.writing.deadline is some(deadline)
    and todo_promises.is_due(reader, deadline.timing, it.due)
    and it.thanks == db.thanks.count_under(it.source.id)
}

proof fn sorted_pair_is_in_order(
  db: State,
  user: User,
  reader: Progress,
  a: Candidate,
  b: Candidate,
) {
  require is_candidate(db, user, reader, a), is_candidate(db, user, reader, b)
  require a.source.id != b.source.id
  require (a.due.date.day_number(), -a.thanks, a.source.id[..])
    <= (b.due.date.day_number(), -b.thanks, b.source.id[..])
  claim may_precede(db, user, reader, a.source.id, b.source.id)
}
