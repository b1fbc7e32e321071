// Other people's deadlines that are near for the reader, from any stage of their timeline.
//
// A parameter whose name begins with an underscore is only there for the function's claims. The
// compiler doesn't let its code read one.
part suggestion_lemmas

import calls
import time
import server/backend { Now, User }
import ../share/deadlines { Deadline, Due }
import ../share/profile { Province }
import ../share/progress { Progress }
import ./access
import ./access { Followed, Readable }
import ./account
import ./diary
import ./gist { Gist }
import ./state { State }
import ./todo_list { ShownTodo }
import ./todo_promises {
  are_first_suggestions, gist_of, gist_of_entry, gist_of_listed, is_known, is_suggested,
  is_suggestible, may_precede,
}

pub data Suggestion { key entry_id: Text, deadline: Deadline, due: Due, title: Text, writer: Text }

// `more` is how many come after these.
pub data Suggested { first: List<Suggestion>, more: Int }

// There may be thousands, so this only copies an entry's words for the `count` that it sends. It
// gives none if the reader has no dates.
export query first(user: User, db: State, now: Now, count: Size) -> Suggested? {
  claim succeeds and (result is none) == (access.diary_of(db, user.id) is none)

  claim if succeeds
      and result is some(sent)
      and diary.progress(user, db, now) returns some(reader) {
    are_first_suggestions(db, user, reader, count, sent)
      and todo_promises.loses_no_deadline(db, user, reader)
  }

  progress = try diary.progress(user, db, now)
  province = (try access.own_diary(db, user)).profile.province
  near = ranked(db, user, progress, province, access.unconsidered_entries(db, user))
  known =
    known_gists(db, user, access.considered_entries(db, user), access.todos_with_advice(db, user))
  kept = without_repeats(db, user, progress, near, known)
  proof filter_keeps_the_suggested(db, user, progress, near, kept)
  proof one_copy_is_suggested(db, user, progress, near)
  first_of(db, user, progress, kept, count)
}

// "Not for me". This isn't called `id`, since the server's log would show that.
export mutation dismiss(user: User, edit db: State, now: Now, entry_id: Text) {
  claim if succeeds {
    every reader: Progress { not is_suggestible(db, user, reader, entry_id) }
  }

  claim if not access.may_read(old db, user, entry_id) {
    fails calls.CallError(refusal) and identical(refusal, access.no_longer_shared())
  }

  access.check_may_respond(db, user, entry_id)
  db.considered.put((user.id, entry_id), now)
}

// There may be thousands of these, so they borrow their entries.
data Candidate { source: read Readable, deadline: read Deadline, due: Due, thanks: Int }

const days_behind = 7
const days_ahead = 30

// This never reads db.entries or db.considered, so privacy.stet needn't look inside it.
fn ranked(
  db: State,
  user: User,
  progress: Progress,
  province: Province,
  entries: [Readable],
) -> List<Candidate> {
  proved require identical(entries, access.all_unconsidered(db, user))
    and entries.all_distinct(found => found.id)
  proved require access.diary_of(db, user.id)?.profile.province == province
  claim are_all_candidates(db, user, progress, result)

  proof suggestible_entries_are_unconsidered(db, user, progress)
  var near = entries.filter_map(found => candidate(db, user, progress, province, found))
  spec unsorted = near
  near.sort_by(it => (it.due.date.day_number(), -it.thanks, it.source.id[..]))
  proof sorting_ranks_them(db, user, progress, unsorted, near)
  near
}

// Gives none unless the entry has a deadline that suits the reader.
fn candidate(
  db: State,
  user: User,
  progress: Progress,
  province: Province,
  source: Readable,
) -> Candidate? {
  claim if result is some(it) { it.source.id == source.id }
  claim if is_unconsidered(db, user, source)
      and access.diary_of(db, user.id)?.profile.province == province {
    (result is not none) == is_suggestible(db, user, progress, source.id)
      and if result is some(it) { is_candidate(db, user, progress, it) }
  }

  deadline = try source.entry.writing.deadline
  due = deadline.timing.due_for(progress)
  if source.writer_id == user.id or (deadline.province else province) != province { return none }
  if not (-days_behind <= time.days_between(progress.today, due.date) <= days_ahead) { return none }
  Candidate { source, deadline, due, thanks: db.thanks.count_under(source.id) }
}

// The deadlines that the reader has added or dismissed, or has on their list.
fn known_gists(_db: State, _user: User, considered: [Readable], todos: [Followed]) -> List<Gist> {
  proved require identical(considered, access.all_considered(_db, _user))
  proved require identical(todos, access.todos_with_advice(_db, _user))
  claim every gist: Gist { result.has(gist) == is_known(_db, _user, gist) }

  proof known_gists_are_true(_db, _user)
  considered.filter_map(entry_gist) + todos.filter_map(todo_gist)
}

fn entry_gist(found: Readable) -> Gist? {
  deadline = try found.entry.writing.deadline
  Gist(deadline.task, deadline.timing)
}

// A to-do shows its entry's present task, if any, but its own milestone and days.
fn todo_gist(followed: Followed) -> Gist? {
  task = followed.todo.own_task() else (try followed.advice).1.task
  Gist(task, followed.todo.timing)
}

// Keeps the first of each that's the same, unless it's already known.
fn without_repeats(
  _db: State,
  _user: User,
  _reader: Progress,
  near: [Candidate],
  known: [Gist],
) -> List<Candidate> {
  proved require are_all_candidates(_db, _user, _reader, near)
  proved require every gist: Gist { known.has(gist) == is_known(_db, _user, gist) }
  claim identical(result, near.filter(it => is_suggested(_db, _user, _reader, it.source.id)))
  claim every it in near { gist_of_entry(_db, _user, it.source.id) is not none }

  var seen = Set.of(known), kept = List<Candidate>()
  for at, it in near {
    invariant identical(
      kept,
      near[..at].filter(it => is_suggested(_db, _user, _reader, it.source.id)),
    )
    invariant every gist: Gist {
      seen.has(gist) == (known.has(gist) or is_among(_db, _user, near[..at], gist))
    }

    gist = Gist(it.deadline.task, it.deadline.timing)
    proof first_is_suggested(_db, _user, _reader, near, at, gist)
    if seen.put(gist) { kept.push(it) }
  }

  kept
}

fn first_of(db: State, user: User, reader: Progress, kept: [Candidate], count: Size) -> Suggested {
  proved require are_all_suggested(db, user, reader, kept)
  claim are_first_suggestions(db, user, reader, count, result)

  sent = min(count, kept.size)
  Suggested {
    first: kept[..sent].map(it => suggestion(db, user, reader, it)),
    more: kept.size - sent,
  }
}

fn suggestion(db: State, _user: User, _reader: Progress, chosen: Candidate) -> Suggestion {
  claim result.entry_id == chosen.source.id
  claim if is_candidate(db, _user, _reader, chosen)
      and is_suggested(db, _user, _reader, chosen.source.id) {
    todo_promises.is_true_suggestion(db, _user, _reader, result)
  }

  source = chosen.source
  Suggestion {
    entry_id: source.id,
    deadline: chosen.deadline,
    due: chosen.due,
    title: source.entry.writing.title,
    writer: account.name_of(db, source.writer_id),
  }
}

// The harm that mustn't happen: a screen that says one thing twice. This compares just the words
// and days that the two queries send.
pub proof fn nothing_is_shown_twice(
  db: State,
  user: User,
  reader: Progress,
  count: Int,
  sent: Suggested,
  list: [ShownTodo],
) {
  require are_first_suggestions(db, user, reader, count, sent),
    todo_promises.is_whole_list(db, user, reader, list)
  claim sent.first.all_distinct(it => gist_of(it.deadline.task, it.deadline.timing))
  claim every it in sent.first {
    every listed in list {
      gist_of_listed(listed) != gist_of(it.deadline.task, it.deadline.timing)
    }
  }

  sent_gists_are_true(db, user, reader, count, sent)
  listed_gists_are_true(db, user, reader, list)
}
