// What's saved, for claims to compare a reply with. None of this runs.
part of access

pub spec fn saved_ids(db: State) -> List<Text> {
  claim every j in 0..result.size {
    every i in 0..j { result[i] < result[j] }
  }

  db.entries.entries().map(((id, _)) => id)
}

// The entry that has this id, with its writer's diary.
pub spec fn saved(db: State, id: Str) -> Readable? {
  writer_id = (try db.entries.row(id)).owner
  Readable { id, writer_id, entry: try entry_of(db, id), diary: try diary_of(db, writer_id) }
}

pub spec fn is_saved(db: State, found: Readable) -> Bool {
  identical(saved(db, found.id), some(found))
}

pub spec fn entry_of(db: State, id: Str) -> Entry? { inside(db.entries.row(id)) }

pub spec fn diary_of(db: State, user_id: Str) -> Diary? {
  if db.diaries.row(user_id)?.owner == user_id { inside(db.diaries.row(user_id)) } else { none }
}

pub spec fn list_of(db: State, user_id: Str) -> List<Todo> {
  if db.todo_lists.row(user_id)?.owner == user_id {
    inside(db.todo_lists.row(user_id))?.todos else []
  } else {
    []
  }
}

spec fn inside<T>(stored: Private<T>?) -> T? {
  row = try stored
  row.read(private_rows.read_as(row.owner))
}

// Every entry that the user may read, by id.
pub spec fn all_readable(db: State, user: User) -> List<Readable> {
  opaque

  claim every found in result { is_on_timeline(db, user, found) }
  claim every id: Text {
    if may_read(db, user, id) {
      any found in result { found.id == id }
    }
  }

  claim result.strictly_sorted((first, second) => first.id < second.id)

  proof ids_stay_sorted(db, user, saved_ids(db))

  readable_among(db, user, saved_ids(db))
}

spec fn readable_among(db: State, user: User, ids: [Text]) -> List<Readable> {
  ids.filter_map(id => if may_read(db, user, id) { saved(db, id) } else { none })
}

proof fn ids_stay_sorted(db: State, user: User, ids: [Text]) {
  require every j in 0..ids.size {
    every i in 0..j { ids[i] < ids[j] }
  }

  claim readable_among(db, user, ids).strictly_sorted((first, second) => first.id < second.id)

  if ids.last() is some(last) {
    earlier = ids[..ids.size - 1]
    ids_stay_sorted(db, user, earlier)
    prove every found in readable_among(db, user, earlier) {
      earlier.has(found.id) and found.id < last
    }
  }
}
