// Proves that no timeline, to-do or suggestion gives away anything about a hidden entry or someone
// else's list, even through a count, an order or a refusal. Nothing calls this code.
import calls
import error
import server/backend { Now, User }
import server/private_rows { Private }
import ../share/milestones { Stage }
import ../share/stretch { Course }
import ./access
import ./access { all_readable, may_read, saved }
import ./cards
import ./diary
import ./movers
import ./promises
import ./single_entry
import ./state { Entry, State, TodoList }
import ./suggestions
import ./timeline
import ./timeline { Filter }
import ./today
import ./todo_list

// The two differ only in entries that the user may not read, which either may lack, in the
// diaries of other people who have none that the user may, and in what other people have put on
// their lists or dismissed.
spec fn differ_in_secret(db: State, other: State, user: User) -> Bool {
  identical(other, State {
    ..db,
    entries: other.entries,
    diaries: other.diaries,
    todo_lists: other.todo_lists,
    considered: other.considered,
  })
    and identical(access.list_of(db, user.id), access.list_of(other, user.id))
    and (every id: Text {
      identical(db.considered.row((user.id, id)), other.considered.row((user.id, id)))
    })
    and identical(access.diary_of(db, user.id), access.diary_of(other, user.id))
    and every id: Text {
      if may_read(db, user, id) or may_read(other, user, id) {
        identical(saved(db, id), saved(other, id))
      }
    }
}

// This shows that the claims below cover adding, rewriting and deleting a hidden entry.
pub fn a_hidden_entry_is_a_secret(
  edit db: State,
  user: User,
  id: Str,
  entry: Private<Entry>?,
) -> ProofOnly<Bool> {
  claim result

  spec before = db
  if entry is some(stored) { db.entries.put(id, stored) } else { db.entries.remove(id) }
  proof_only(
    may_read(before, user, id) or may_read(db, user, id) or differ_in_secret(before, db, user)
  )
}

// And this shows that they cover any change to someone else's list, and to what they've dismissed.
pub fn anothers_list_is_a_secret(
  edit db: State,
  user: User,
  owner_id: Str,
  list: Private<TodoList>,
  entry_id: Str,
  now: Moment,
) -> ProofOnly<Bool> {
  claim result

  spec before = db
  db.todo_lists.put(owner_id, list)
  db.considered.put((owner_id, entry_id), now)
  proof_only(owner_id == user.id or differ_in_secret(before, db, user))
}

// ## Each query gives the same reply
// Only `story` and `open` can refuse, since the others claim to succeed. `open` claims what its one
// refusal is, so only those of `story` are compared.

pub proof fn page_keeps_secrets(
  db: State,
  other: State,
  user: User,
  now: Now,
  stage: Stage?,
  filter: Filter,
  page: Int?,
) {
  require differ_in_secret(db, other, user)
  claim if timeline.stage_page(user, db, now, stage, filter, page) returns a
      and timeline.stage_page(user, other, now, stage, filter, page) returns b {
    identical(a, b)
  }

  same_progress(db, other, user, now)
  if diary.progress(user, db, now) returns some(progress) {
    same_timeline(db, other, user, progress.course)
  }
}

pub proof fn reading_keeps_secrets(db: State, other: State, user: User, now: Now) {
  require differ_in_secret(db, other, user)
  claim if today.reading(user, db, now) returns a and today.reading(user, other, now) returns b {
    identical(a, b)
  }

  same_progress(db, other, user, now)
  if diary.progress(user, db, now) returns some(progress) {
    same_timeline(db, other, user, progress.course)
  }
}

pub proof fn roster_keeps_secrets(db: State, other: State, user: User) {
  require differ_in_secret(db, other, user)
  claim if movers.roster(user, db) returns a and movers.roster(user, other) returns b {
    identical(a, b)
  }

  same_entries(db, other, user)
}

pub proof fn story_keeps_secrets(db: State, other: State, user: User, now: Now, id: Text) {
  require differ_in_secret(db, other, user)
  claim if story_or_refusal(user, db, now, id) returns a
      and story_or_refusal(user, other, now, id) returns b {
    identical(a, b)
  }

  same_progress(db, other, user, now)
  if diary.progress(user, db, now) returns some(progress) {
    same_timeline(db, other, user, progress.course)
  }
}

pub proof fn single_entry_keeps_secrets(db: State, other: State, user: User, now: Now, id: Text) {
  require differ_in_secret(db, other, user)
  claim if single_entry.open(user, db, now, id) returns a
      and single_entry.open(user, other, now, id) returns b {
    identical(a, b)
  }

  same_progress(db, other, user, now)
  if diary.progress(user, db, now) returns some(progress) {
    same_timeline(db, other, user, progress.course)
  }
}

pub proof fn list_keeps_secrets(db: State, other: State, user: User, now: Now) {
  require differ_in_secret(db, other, user)
  claim if todo_list.mine(user, db, now) returns a and todo_list.mine(user, other, now) returns b {
    identical(a, b)
  }

  claim if todo_list.added_entries(user, db) returns a
      and todo_list.added_entries(user, other) returns b {
    identical(a, b)
  }

  same_progress(db, other, user, now)
  same_todos(db, other, user)
}

pub proof fn suggestions_keep_secrets(db: State, other: State, user: User, now: Now, count: Size) {
  require differ_in_secret(db, other, user)
  claim if suggestions.first(user, db, now, count) returns a
      and suggestions.first(user, other, now, count) returns b {
    identical(a, b)
  }

  same_progress(db, other, user, now)
  same_considered(db, other, user)
  same_todos(db, other, user)
}

type Outcome = replied(movers.Story?) | refused(calls.CallError) | broke(error.Error)

fn story_or_refusal(user: User, db: State, now: Now, id: Text) -> Outcome {
  :replied(movers.story(user, db, now, id) catch failure {
    return match failure {
      calls.CallError(refusal) => :refused(refusal)
      error.Error(fault) => :broke(fault)
    }
  })
}

// ## Steps

proof fn same_entries(db: State, other: State, user: User) {
  require differ_in_secret(db, other, user)
  claim identical(all_readable(db, user), all_readable(other, user))

  (a, b) = (all_readable(db, user), all_readable(other, user))
  prove every id: Text { may_read(db, user, id) == may_read(other, user, id) }
  prove every x in a {
    any y in b { identical(x, y) }
  }

  prove every y in b {
    any x in a { identical(x, y) }
  }

  same_members_sorted(a, b, (x, y) => x.id < y.id)
}

proof fn same_timeline(db: State, other: State, user: User, reader: Course) {
  require differ_in_secret(db, other, user)
  claim identical(cards.timeline_of(db, user, reader), cards.timeline_of(other, user, reader))

  same_entries(db, other, user)
}

proof fn same_progress(db: State, other: State, user: User, now: Now) {
  require differ_in_secret(db, other, user)
  claim if diary.progress(user, db, now) returns a and diary.progress(user, other, now) returns b {
    identical(a, b)
  }

  prove promises.last_written(db, user, user.id) == promises.last_written(other, user, user.id)
}

proof fn same_todos(db: State, other: State, user: User) {
  require differ_in_secret(db, other, user)
  claim identical(access.todos_with_advice(db, user), access.todos_with_advice(other, user))

  prove every todo in access.list_of(db, user.id) {
    identical(access.advice_for(db, user, todo), access.advice_for(other, user, todo))
  }
}

proof fn same_considered(db: State, other: State, user: User) {
  require differ_in_secret(db, other, user)
  claim identical(access.unconsidered_entries(db, user), access.unconsidered_entries(other, user))
  claim identical(access.considered_entries(db, user), access.considered_entries(other, user))

  same_entries(db, other, user)
}
