// Other people's deadlines that are near for the reader, from any stage of their timeline.
import calls
import time
import server/backend { Now, User }
import ../share/deadlines { Deadline, Due }
import ../share/profile { Province }
import ../share/progress { Progress }
import ./access
import ./access { Followed, Readable }
import ./account
import ./diary
import ./gist { Gist }
import ./state { State }
import ./todo_list { Listed }
import ./todo_promises {
  are_first_suggestions, gist_of, gist_of_entry, gist_of_listed, is_known, is_suggested,
  is_suggestible, may_precede,
}

pub data Suggestion { key entry_id: Text, deadline: Deadline, due: Due, title: Text, writer: Text }

// `more` is how many come after these.
pub data Suggested { first: List<Suggestion>, more: Int }

// There may be thousands, so this only copies an entry's words for the `count` that it sends. It
// gives none if the reader has no dates.
export query first(user: User, db: State, now: Now, count: Size) -> Suggested? {
  claim succeeds and (result is none) == (access.diary_of(db, user.id) is none)

  claim if succeeds
      and result is some(sent)
      and diary.progress(user, db, now) returns some(reader) {
    are_first_suggestions(db, user, reader, count, sent)
      and todo_promises.loses_no_deadline(db, user, reader)
  }

  progress = try diary.progress(user, db, now)
  province = (try access.own_diary(db, user)).profile.province
  near = ranked(db, user, progress, province, access.unconsidered_entries(db, user))
  known =
    known_gists(db, user, access.considered_entries(db, user), access.todos_with_advice(db, user))
  kept = without_repeats(db, user, progress, near, known)
  proof filter_keeps_the_suggested(db, user, progress, near, kept)
  proof one_copy_is_suggested(db, user, progress, near)
  first_of(db, user, progress, kept, count)
}

// "Not for me". This isn't called `id`, since the server's log would show that.
export mutation dismiss(user: User, edit db: State, now: Now, entry_id: Text) {
  claim if succeeds {
    every reader: Progress { not is_suggestible(db, user, reader, entry_id) }
  }

  claim if not access.may_read(old db, user, entry_id) {
    fails calls.CallError(refusal) and identical(refusal, access.no_longer_shared())
  }

  access.check_may_respond(db, user, entry_id)
  db.considered.put((user.id, entry_id), now)
}

data Candidate { source: Readable, due: Due, thanks: Int }

const days_behind = 7
const days_ahead = 30

// This never reads db.entries or db.considered, so privacy.stet needn't look inside it.
fn ranked(
  db: State,
  user: User,
  progress: Progress,
  province: Province,
  entries: [Readable],
) -> List<Candidate> {
  proved require identical(entries, access.all_unconsidered(db, user))
    and entries.all_distinct(found => found.id)
  proved require access.diary_of(db, user.id)?.profile.province == province
  claim are_all_candidates(db, user, progress, result)

  prove every found in entries {
    access.is_on_timeline(db, user, found) and db.considered.row((user.id, found.id)) is none
  }

  prove every id: Text {
    if is_suggestible(db, user, progress, id) {
      any found in entries { found.id == id }
    }
  }

  suited = entries.filter(found => suits(user, progress, province, found))
  prove suited.all_distinct(found => found.id)
  prove every found in suited { is_suggestible(db, user, progress, found.id) }
  prove every id: Text {
    if is_suggestible(db, user, progress, id) {
      any found in suited { found.id == id }
    }
  }

  var near = suited.map(found => candidate(db, progress, found))
  prove every it in near { is_candidate(db, user, progress, it) }
  prove every id: Text {
    if is_suggestible(db, user, progress, id) {
      any it in near { it.source.id == id }
    }
  }

  prove near.all_distinct(it => it.source.id)
  near.sort_by(it => (it.due.date.day_number(), -it.thanks, it.source.id[..]))
  prove near.all_distinct(it => it.source.id)
  prove every it in near { is_candidate(db, user, progress, it) }
  prove every j in 0..near.size {
    every i in 0..j {
      may_precede(db, user, progress, near[i].source.id, near[j].source.id)
    }
  } by {
    sorted_pair_is_in_order(db, user, progress, near[i], near[j])
  }

  near
}

// The deadlines that the reader has added or dismissed, or has on their list.
fn known_gists(_db: State, _user: User, considered: [Readable], todos: [Followed]) -> List<Gist> {
  proved require identical(considered, access.all_considered(_db, _user))
  proved require identical(todos, access.todos_with_advice(_db, _user))
  claim every gist: Gist { result.has(gist) == is_known(_db, _user, gist) }

  from_entries = considered.filter_map(entry_gist)
  from_todos = todos.filter_map(todo_gist)
  prove every found in considered {
    if entry_gist(found) returns gist { gist == gist_of_entry(_db, _user, found.id) }
  }

  prove every it in todos {
    if todo_gist(it) returns gist { gist == todo_promises.gist_of_todo(_db, _user, it.todo) }
  }

  from_entries + from_todos
}

fn entry_gist(found: Readable) -> Gist? {
  deadline = try found.entry.writing.deadline
  Gist(deadline.task, deadline.timing)
}

// A to-do shows its entry's present task, if any, but its own milestone and days.
fn todo_gist(followed: Followed) -> Gist? {
  task = followed.todo.own_task() else (try followed.advice).1.task
  Gist(task, followed.todo.timing)
}

// Keeps the first of each that's the same, unless it's already known.
fn without_repeats(
  _db: State,
  _user: User,
  _reader: Progress,
  near: [Candidate],
  known: [Gist],
) -> List<Candidate> {
  proved require are_all_candidates(_db, _user, _reader, near)
  proved require every gist: Gist { known.has(gist) == is_known(_db, _user, gist) }
  claim identical(result, near.filter(it => is_suggested(_db, _user, _reader, it.source.id)))
  claim every it in near { gist_of_entry(_db, _user, it.source.id) is not none }

  var seen = Set.of(known), kept = List<Candidate>()
  for at, it in near {
    invariant identical(
      kept,
      near[..at].filter(it => is_suggested(_db, _user, _reader, it.source.id)),
    )
    invariant every gist: Gist {
      seen.has(gist) == (known.has(gist) or is_among(_db, _user, near[..at], gist))
    }

    gist = entry_gist(it.source) else panic("every candidate has a deadline")
    prove gist_of_entry(_db, _user, it.source.id) == gist
    proof first_is_suggested(_db, _user, _reader, near, at, gist)
    if seen.put(gist) { kept.push(it) }
  }

  kept
}

fn first_of(db: State, user: User, reader: Progress, kept: [Candidate], count: Size) -> Suggested {
  proved require are_all_suggested(db, user, reader, kept)
  claim are_first_suggestions(db, user, reader, count, result)

  sent = min(count, kept.size)
  Suggested {
    first: kept[..sent].map(it => suggestion(db, user, reader, it)),
    more: kept.size - sent,
  }
}

fn suits(user: User, progress: Progress, province: Province, found: Readable) -> Bool {
  deadline = found.entry.writing.deadline else return false
  days_left = time.days_between(progress.today, deadline.timing.due_for(progress).date)
  found.writer_id != user.id
    and (deadline.province else province) == province
    and -days_behind <= days_left <= days_ahead
}

fn candidate(db: State, progress: Progress, source: Readable) -> Candidate {
  deadline = source.entry.writing.deadline else panic("only an entry with a deadline suits")
  Candidate {
    source,
    due: deadline.timing.due_for(progress),
    thanks: db.thanks.count_under(source.id),
  }
}

fn suggestion(db: State, _user: User, _reader: Progress, chosen: Candidate) -> Suggestion {
  claim result.entry_id == chosen.source.id
  claim if is_candidate(db, _user, _reader, chosen)
      and is_suggested(db, _user, _reader, chosen.source.id) {
    todo_promises.is_true_suggestion(db, _user, _reader, result)
  }

  source = chosen.source
  Suggestion {
    entry_id: source.id,
    deadline: source.entry.writing.deadline else panic("every candidate has a deadline"),
    due: chosen.due,
    title: source.entry.writing.title,
    writer: account.name_of(db, source.writer_id),
  }
}

// The harm that mustn't happen: a screen that says one thing twice. This compares just the words
// and days that the two queries send.
pub proof fn nothing_is_shown_twice(
  db: State,
  user: User,
  reader: Progress,
  count: Int,
  sent: Suggested,
  list: [Listed],
) {
  require are_first_suggestions(db, user, reader, count, sent),
    todo_promises.is_whole_list(db, user, reader, list)
  claim sent.first.all_distinct(it => gist_of(it.deadline.task, it.deadline.timing))
  claim every it in sent.first {
    every listed in list {
      gist_of_listed(listed) != gist_of(it.deadline.task, it.deadline.timing)
    }
  }

  prove every it in sent.first {
    is_suggested(db, user, reader, it.entry_id)
      and gist_of_entry(db, user, it.entry_id) == gist_of(it.deadline.task, it.deadline.timing)
  }

  prove every j in 0..sent.first.size {
    every i in 0..j {
      gist_of_entry(db, user, sent.first[i].entry_id)
        != gist_of_entry(db, user, sent.first[j].entry_id)
    }
  }

  prove every listed in list {
    any todo in access.list_of(db, user.id) {
      todo_promises.gist_of_todo(db, user, todo) == gist_of_listed(listed)
    }
  }

  prove every it in sent.first {
    gist_of(it.deadline.task, it.deadline.timing) is some(gist) and not is_known(db, user, gist)
  }
}

// ## Steps in the proof

spec fn are_all_candidates(db: State, user: User, reader: Progress, near: [Candidate]) -> Bool {
  opaque
  (every it in near { is_candidate(db, user, reader, it) })
    and near.all_distinct(it => it.source.id)
    and (every id: Text {
      if is_suggestible(db, user, reader, id) {
        any it in near { it.source.id == id }
      }
    })
    and are_in_order(db, user, reader, near)
}

spec fn are_all_suggested(db: State, user: User, reader: Progress, kept: [Candidate]) -> Bool {
  opaque
  (every it in kept {
    is_candidate(db, user, reader, it) and is_suggested(db, user, reader, it.source.id)
  })
    and kept.size
      == access.all_readable(db, user).count(found => is_suggested(db, user, reader, found.id))
    and (every id: Text {
      if is_suggested(db, user, reader, id) {
        any it in kept { it.source.id == id }
      }
    })
    and are_in_order(db, user, reader, kept)
}

spec fn are_in_order(db: State, user: User, reader: Progress, near: [Candidate]) -> Bool {
  every j in 0..near.size {
    every i in 0..j {
      may_precede(db, user, reader, near[i].source.id, near[j].source.id)
    }
  }
}

spec fn is_among(db: State, user: User, near: [Candidate], gist: Gist) -> Bool {
  any it in near { gist_of_entry(db, user, it.source.id) == gist }
}

spec fn is_candidate(db: State, user: User, reader: Progress, it: Candidate) -> Bool {
  opaque
  access.is_on_timeline(db, user, it.source)
    and is_suggestible(db, user, reader, it.source.id)
    and it.source.entry.writing.deadline is some(deadline)
    and todo_promises.is_due(reader, deadline.timing, it.due)
    and it.thanks == db.thanks.count_under(it.source.id)
}

proof fn sorted_pair_is_in_order(
  db: State,
  user: User,
  reader: Progress,
  a: Candidate,
  b: Candidate,
) {
  require is_candidate(db, user, reader, a), is_candidate(db, user, reader, b)
  require a.source.id != b.source.id
  require (a.due.date.day_number(), -a.thanks, a.source.id[..])
    <= (b.due.date.day_number(), -b.thanks, b.source.id[..])
  claim may_precede(db, user, reader, a.source.id, b.source.id)
}

proof fn first_is_suggested(
  db: State,
  user: User,
  reader: Progress,
  near: [Candidate],
  at: Int,
  gist: Gist,
) {
  require are_all_candidates(db, user, reader, near), 0 <= at < near.size
  require gist_of_entry(db, user, near[at].source.id) == gist
  claim is_suggested(db, user, reader, near[at].source.id)
    == not (is_known(db, user, gist) or is_among(db, user, near[..at], gist))

  prove every i in 0..near.size {
    may_precede(db, user, reader, near[i].source.id, near[at].source.id) == (i < at)
  }
}

proof fn filter_keeps_the_suggested(
  db: State,
  user: User,
  reader: Progress,
  near: [Candidate],
  kept: [Candidate],
) {
  require are_all_candidates(db, user, reader, near)
  require identical(kept, near.filter(it => is_suggested(db, user, reader, it.source.id)))
  claim are_all_suggested(db, user, reader, kept)

  all = access.all_readable(db, user).filter(found => is_suggested(db, user, reader, found.id))
  prove are_in_order(db, user, reader, kept)
  prove every id: Text {
    if is_suggested(db, user, reader, id) {
      (any it in kept { it.source.id == id }) and any found in all { found.id == id }
    }
  }

  pigeonhole(kept, it => it.source.id, all.map(found => found.id))
  pigeonhole(all, found => found.id, kept.map(it => it.source.id))
}

proof fn one_copy_is_suggested(db: State, user: User, reader: Progress, near: [Candidate]) {
  require are_all_candidates(db, user, reader, near)
  require every it in near { gist_of_entry(db, user, it.source.id) is not none }
  claim todo_promises.loses_no_deadline(db, user, reader)

  prove every it in near {
    gist_of_entry(db, user, it.source.id) is some(gist)
      and (is_known(db, user, gist) or any shown: Text {
        is_suggested(db, user, reader, shown) and gist_of_entry(db, user, shown) == gist
      })
  } by {
    if gist_of_entry(db, user, it.source.id) is some(gist)
        and near.find_where(other => gist_of_entry(db, user, other.source.id) == gist) is some(at) {
      first_is_suggested(db, user, reader, near, at, gist)
    }
  }
}
