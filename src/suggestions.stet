// Other people's deadlines that are near for the reader, from any stage of their timeline.
import time
import server/backend { Now, User }
import ../share/deadlines { Deadline, Due }
import ../share/profile { Province }
import ../share/progress { Progress }
import ./access
import ./access { Readable }
import ./account
import ./diary
import ./state { State }

pub data Suggestion { key entry_id: Text, deadline: Deadline, due: Due, title: Text, writer: Text }

// `more` is how many come after these.
pub data Suggested { first: List<Suggestion>, more: Int }

// There may be thousands, so this only copies an entry's words for the `count` that it sends. It
// gives none if the reader has no dates.
export query first(user: User, db: State, now: Now, count: Size) -> Suggested? {
  progress = try diary.progress(user, db, now)
  province = (try access.own_diary(db, user)).profile.province
  var near = access.readable_entries(db, user)
    .filter_map(found => candidate(db, user, progress, province, found))
  near.sort_by(it => (it.due.date.day_number(), -it.thanks, it.source.id[..]))
  sent = min(count, near.size)
  Suggested { first: near[..sent].map(it => suggestion(db, it)), more: near.size - sent }
}

// "Not for me". This isn't called `id`, since the server's log would show that.
export mutation dismiss(user: User, edit db: State, now: Now, entry_id: Text) {
  access.check_may_respond(db, user, entry_id)
  db.considered.put((user.id, entry_id), now)
}

data Candidate { source: Readable, due: Due, thanks: Int }

const days_behind = 7
const days_ahead = 30

fn candidate(
  db: State,
  user: User,
  progress: Progress,
  province: Province,
  found: Readable,
) -> Candidate? {
  deadline = try found.entry.writing.deadline
  if found.writer_id == user.id or (deadline.province else province) != province { return none }
  due = deadline.timing.due_for(progress)
  if not -days_behind <= time.days_between(progress.today, due.date) <= days_ahead { return none }
  if db.considered.has((user.id, found.id)) { return none }
  Candidate { source: found, due, thanks: db.thanks.count_under(found.id) }
}

fn suggestion(db: State, chosen: Candidate) -> Suggestion {
  source = chosen.source
  Suggestion {
    entry_id: source.id,
    deadline: source.entry.writing.deadline else panic("every candidate has a deadline"),
    due: chosen.due,
    title: source.entry.writing.title,
    writer: account.name_of(db, source.writer_id),
  }
}
