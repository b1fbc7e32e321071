// Who may see and do what. Queries and mutations get their rows from these functions, and don't
// test the user themselves.
import calls
import server/backend { User }
import server/private_rows { Private }
import ./state { Diary, Entry, State }

// Returns none if the row is someone else's.
pub fn own<T>(user: User, stored: Private<T>) -> read T? {
  from stored

  claim if result is not none { stored.owner == user.id }

  stored.read(private_rows.read_as(user.id))
}

pub fn own_diary(db: State, user: User) -> Diary? {
  stored = try db.diaries.get(user.id)
  own(user, stored)
}

// Someone else's entry gets the same answer as one that doesn't exist.
pub fn own_entry(db: State, user: User, id: Str) -> Entry {
  if db.entries.get(id) is some(stored) and own(user, stored) is some(entry) { return entry }
  fail calls.not_found("That entry isn't in your diary.")
}

// By id.
pub fn own_entries(db: State, user: User) -> Map<Text, Entry> {
  var entries = Map<Text, Entry>()
  for row in db.entries.all_with_key(it => it.writer, user.id) {
    stored = row.value()
    if own(user, stored) is some(entry) { entries[row.key()] = entry }
  }

  entries
}

// An entry that's on someone's timeline. This is the only way that they get another's diary.
pub data Readable { id: Text, writer_id: Text, entry: Entry, diary: Diary }

// What a row holds, for claims to speak of.
spec fn inside<T>(stored: Private<T>?) -> T? {
  row = try stored
  row.read(private_rows.read_as(row.owner))
}

// `found` is an entry as it's saved, and it's either the user's own or shared.
pub spec fn is_on_timeline(db: State, user: User, found: Readable) -> Bool {
  db.entries.row(found.id)?.owner == found.writer_id
    and identical(inside(db.entries.row(found.id)), some(found.entry))
    and identical(inside(db.diaries.row(found.writer_id)), some(found.diary))
    and (found.writer_id == user.id or found.entry.is_shared)
}

pub fn readable(db: State, user: User, id: Str) -> Readable? {
  claim if result is some(found) { found.id == id and is_on_timeline(db, user, found) }

  stored = try db.entries.get(id)
  reader = private_rows.read_as(stored.owner)
  entry = try stored.read(reader)
  if stored.owner != user.id and not entry.is_shared { return none }
  stored_diary = try db.diaries.get(stored.owner)
  Readable { id, writer_id: stored.owner, entry, diary: try stored_diary.read(reader) }
}

pub fn readable_entries(db: State, user: User) -> List<Readable> {
  claim every found in result { is_on_timeline(db, user, found) }

  db.entries.all().keys().filter_map(id => readable(db, user, id))
}
