// Who may see and change a diary, an entry or a to-do list. Queries and mutations get those rows
// from these functions. Roles aren't tested here, but by an export's taking `Staff`, and in
// account.stet, people.stet and rules.stet.
part saved_rows

import calls
import server/backend { Staff, User }
import server/private_rows { Private }
import ../share/deadlines { Deadline }
import ../share/journey { Day }
import ./promises
import ./state { Diary, Entry, State, Todo }

// ## One's own diary

// Returns none if the row is someone else's.
pub fn own<T>(user: User, stored: Private<T>) -> read T? {
  from stored

  claim (result is not none) == (stored.owner == user.id)

  stored.read(private_rows.read_as(user.id))
}

pub fn own_diary(db: State, user: User) -> Diary? {
  claim identical(result, diary_of(db, user.id))

  stored = try db.diaries.get(user.id)
  own(user, stored)
}

// Someone else's entry gets the same answer as one that doesn't exist.
pub fn own_entry(db: State, user: User, id: Str) -> Entry {
  claim succeeds == (db.entries.row(id)?.owner == user.id)
  claim if succeeds { identical(entry_of(db, id), some(result)) }

  if db.entries.get(id) is some(stored) and own(user, stored) is some(entry) { return entry }
  fail calls.not_found("That entry isn't in your diary.")
}

// By id.
pub fn own_entries(db: State, user: User) -> Map<Text, Entry> {
  claim every id: Text { result.has(id) == (db.entries.row(id)?.owner == user.id) }

  var entries = Map<Text, Entry>()
  for row in db.entries.all_with_key(it => it.writer, user.id) {
    stored = row.value()
    if own(user, stored) is some(entry) { entries[row.key()] = entry }
  }

  entries
}

pub fn latest_own_date(db: State, user: User) -> Day? {
  claim if diary_of(db, user.id) is not none { result == promises.last_written(db, user, user.id) }

  ids = db.entries.all_with_key(it => it.writer, user.id).keys()
  dates = ids.filter_map(id => own_date(db, user, id))
  prove if diary_of(db, user.id) is not none {
    every id: Text {
      if promises.date_if_by(db, user, user.id, id) is some(date) {
        ids.has(id) and dates.has(date)
      }
    }
  }

  dates.max()
}

fn own_date(db: State, user: User, id: Str) -> Day? {
  claim if diary_of(db, user.id) is not none {
    result == promises.date_if_by(db, user, user.id, id)
  }

  try db.entries.read(id, stored => own(user, stored)?.writing.date)
}

// ## One's own to-dos

// In the order that they were added.
pub fn own_todos(db: State, user: User) -> List<Todo> {
  claim identical(result, list_of(db, user.id))

  stored = db.todo_lists.get(user.id) else return []
  own(user, stored)?.todos else []
}

// This only looks in the user's own list, so someone else's is the same as one that doesn't exist.
pub fn own_todo(db: State, user: User, id: Str) -> Todo {
  claim succeeds == list_of(db, user.id).any(todo => todo.id == id)
  claim if fails refusal { identical(refusal, not_on_list()) }
  claim if succeeds { result.id == id and list_of(db, user.id).has(result) }

  own_todos(db, user).first_where(todo => todo.id == id) else fail not_on_list()
}

pub fn not_on_list() -> calls.CallError { calls.not_found("That to-do isn't on your list.") }

// ## Other people's entries

// An entry with its writer's diary. Nobody gets another's diary in any other way, so someone who
// shares no entries shares no dates.
pub data Readable { id: Text, writer_id: Text, entry: Entry, diary: Diary }

// Either it's the user's own, or it's shared and isn't marked outdated.
pub spec fn may_read(db: State, user: User, id: Str) -> Bool {
  saved(db, id) is some(found)
    and (found.writer_id == user.id or (found.entry.is_shared and db.marks.row(id) is none))
}

// Nobody but its writer, if it still exists, may read the entry.
pub spec fn is_hidden(db: State, id: Str) -> Bool {
  every user: User {
    db.entries.row(id)?.owner == user.id or not may_read(db, user, id)
  }
}

// Nor can anyone open it in Review, as they can one that's only marked outdated.
pub spec fn is_hidden_even_from_staff(db: State, id: Str) -> Bool {
  is_hidden(db, id) and every staff: Staff { not may_review(db, staff, id) }
}

pub spec fn is_on_timeline(db: State, user: User, found: Readable) -> Bool {
  is_saved(db, found) and may_read(db, user, found.id)
}

pub fn readable(db: State, user: User, id: Str) -> Readable? {
  claim (result is not none) == may_read(db, user, id)
  claim if result is some(found) { found.id == id and is_on_timeline(db, user, found) }

  found = try unwrapped(db, id)
  if found.writer_id == user.id { return found }
  if found.entry.is_shared and not db.marks.has(id) { found } else { none }
}

pub fn readable_entries(db: State, user: User) -> List<Readable> {
  claim every found in result { is_on_timeline(db, user, found) }
  claim every id: Text {
    if may_read(db, user, id) {
      any found in result { found.id == id }
    }
  }

  claim result.all_distinct(found => found.id)
  claim identical(result, all_readable(db, user))

  ids = db.entries.all().keys()
  prove identical(ids, saved_ids(db))
  prove every id in ids {
    identical(readable(db, user, id), if may_read(db, user, id) { saved(db, id) } else { none })
  }

  ids.filter_map(id => readable(db, user, id))
}

// The entry that a to-do is from, while that's on the user's timeline and has a deadline.
pub fn advice_for(db: State, user: User, todo: Todo) -> (Readable, Deadline)? {
  found = try readable(db, user, try todo.entry_id())
  deadline = try copy found.entry.writing.deadline
  (found, deadline)
}

pub data Followed { todo: Todo, advice: (Readable, Deadline)? }

pub fn todos_with_advice(db: State, user: User) -> List<Followed> {
  own_todos(db, user).map(todo => Followed { todo, advice: advice_for(db, user, todo) })
}

// Those on the user's timeline whose deadlines they've never added or dismissed.
pub spec fn all_unconsidered(db: State, user: User) -> List<Readable> {
  all_readable(db, user).filter(found => db.considered.row((user.id, found.id)) is none)
}

pub fn unconsidered_entries(db: State, user: User) -> List<Readable> {
  claim identical(result, all_unconsidered(db, user)) and result.all_distinct(found => found.id)

  var entries = readable_entries(db, user)
  entries.retain(found => not db.considered.has((user.id, found.id)))
  entries
}

// Those on the user's timeline that they have added or dismissed. One that has left it isn't here,
// since the suggestions that it held back would give away its words.
pub spec fn all_considered(db: State, user: User) -> List<Readable> {
  all_readable(db, user).filter(found => db.considered.row((user.id, found.id)) is not none)
}

pub fn considered_entries(db: State, user: User) -> List<Readable> {
  claim identical(result, all_considered(db, user))

  keys = db.considered.keys_in(:under(user.id))
  ids = keys.map(key => copy key.1)
  prove every id: Text {
    ids.has(id) == (db.considered.row((user.id, id)) is not none)
  }

  prove every i in 1..ids.size { ids[i - 1] < ids[i] }
  proof ids_stay_sorted(db, user, ids)
  prove every id in ids {
    identical(readable(db, user, id), if may_read(db, user, id) { saved(db, id) } else { none })
  }

  entries = ids.filter_map(id => readable(db, user, id))
  prove identical(entries, readable_among(db, user, ids))
  proof same_members_sorted(entries, all_considered(db, user), (x, y) => x.id < y.id)
  entries
}

pub fn check_may_respond(db: State, user: User, id: Str) {
  claim succeeds == (may_read(db, user, id) and db.entries.row(id)?.owner != user.id)
  claim if fails refusal and not may_read(db, user, id) { identical(refusal, no_longer_shared()) }

  found = readable(db, user, id) else fail no_longer_shared()
  if found.writer_id == user.id { fail calls.forbidden("That's your own entry.") }
}

// An entry that's private or hidden gets the same answer as one that doesn't exist.
pub fn no_longer_shared() -> calls.CallError { calls.not_found("That entry is no longer shared.") }

// A coordinator also reviews the entries that are marked outdated, but never one that's private,
// or their own.
pub spec fn may_review(db: State, staff: Staff, id: Str) -> Bool {
  saved(db, id) is some(found) and found.entry.is_shared and found.writer_id != staff.id
}

pub fn reviewable(db: State, staff: Staff, id: Str) -> Readable? {
  claim (result is not none) == may_review(db, staff, id)
  claim if result is some(found) {
    found.id == id and is_saved(db, found) and found.entry.is_shared
  }

  found = try unwrapped(db, id)
  if found.entry.is_shared and found.writer_id != staff.id { found } else { none }
}

pub fn reviewable_entries(db: State, staff: Staff) -> List<Readable> {
  claim every found in result { is_saved(db, found) and may_review(db, staff, found.id) }
  claim every id: Text {
    if may_review(db, staff, id) {
      any found in result { found.id == id }
    }
  }

  claim result.size == saved_ids(db).count(id => may_review(db, staff, id))

  db.entries.all().keys().filter_map(id => reviewable(db, staff, id))
}

pub fn entry_to_review(db: State, staff: Staff, id: Str) -> Readable {
  claim succeeds == may_review(db, staff, id)
  claim if fails refusal { identical(refusal, no_longer_shared()) }
  claim if succeeds {
    result.id == id and is_saved(db, result) and result.entry.is_shared
  }

  reviewable(db, staff, id) else fail no_longer_shared()
}

// This checks nothing, so main.stet only lets `readable` and `reviewable` reach it.
fn unwrapped(db: State, id: Str) -> Readable? {
  stored = try db.entries.get(id)
  stored_diary = try db.diaries.get(stored.owner)
  reader = private_rows.read_as(stored.owner)
  Readable {
    id,
    writer_id: stored.owner,
    entry: try stored.read(reader),
    diary: try stored_diary.read(reader),
  }
}
