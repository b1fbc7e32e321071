// A mover's own entries.
import calls { Edit, Seen }
import time
import server/backend { Now, Tx, User }
import server/private_rows { Private }
import ../share/writing { Writing }
import ./access
import ./clock
import ./private_typing
import ./state { Entry, most_entries_in_a_diary, State }

pub data OwnEntry { key id: Text, writing: Writing, is_shared: Bool }

pub data Outdated { reason: Text, is_revised: Bool }

// An entry, with what others have said about it.
pub data EntryWithRemarks { entry: OwnEntry, outdated: Outdated?, thanks: Int }

// An entry's words, as its Edit form has them. Browsers keep drafts in this shape.
pub data Rewrite { writing: Writing, private_stamp: Int? = none }

// Gives the newest first.
export query mine(user: User, db: State) -> List<EntryWithRemarks> {
  claim succeeds and every id: Text {
    (db.entries.row(id)?.owner == user.id) == any listed in result { listed.entry.id == id }
  }

  // It's the timeline's order backward, so of two with one date, the last added comes first.
  claim succeeds and every i in 1..result.size {
    (above, below) = (result[i - 1].entry, result[i].entry)
    (above.writing.date, above.id) >= (below.writing.date, below.id)
  }

  listed = access.own_entries(db, user).map((id, entry) => EntryWithRemarks {
    entry: shown(id, entry),
    thanks: db.thanks.count_under(id),
    outdated: db.marks.get(id)
      .map(mark => Outdated { reason: mark.reason, is_revised: entry.is_revised_since(mark) }),
  })

  listed.sorted_by(it => (it.entry.writing.date, it.entry.id[..])).reversed()
}

export query one(user: User, db: State, id: Text) -> OwnEntry {
  claim succeeds == (db.entries.row(id)?.owner == user.id)

  shown(id, access.own_entry(db, user, id))
}

export mutation add(
  user: User,
  edit db: State,
  edit tx: Tx,
  writing: Writing,
  is_shared: Bool,
) -> Text {
  // While there's room, it takes any entry that isn't in the writer's future. It shares it only if
  // they asked.
  claim succeeds
    == (access.diary_of(old db, user.id) is not none
      and (old db).entries.count_by(it => it.writer, user.id) < 2_000
      and writing.date <= clock.today_for(old db, user.id, old tx.now))
  claim if succeeds {
    access.entry_of(db, result) == Entry { writing: Frozen.of(writing), is_shared }
      and db.entries.differs_only_at(old db.entries, result)
  }

  if access.own_diary(db, user) is none { fail calls.invalid("Add your dates before you write.") }
  if db.entries.count_by(it => it.writer, user.id) >= most_entries_in_a_diary {
    limit = most_entries_in_a_diary.with_commas()
    fail calls.invalid("A diary holds up to {limit} entries. Delete one to make room.")
  }

  check_date(writing, clock.today_for(db, user.id, tx.now), field: "date")
  id = tx.new_id()
  db.entries.insert(id, Private(user.id, Entry { writing: Frozen.of(writing), is_shared }))
  id
}

// private_typing.stet explains `is_shared`, `warned_of` and the change's `private_stamp`.
export mutation update(
  user: User,
  edit db: State,
  now: Now,
  id: Text,
  is_shared: Seen<Bool>,
  warned_of: Int?,
  change: Edit<Rewrite>,
) -> Rewrite {
  // Words that were typed as private are saved as private, so not even a coordinator can read them,
  // unless their writer has been warned.
  claim if succeeds
      and access.entry_of(old db, id) is some(was)
      and change.over(Rewrite { writing: was.writing }) returns typed
      and typed.private_stamp is some(stamp)
      and warned_of != stamp {
    access.is_hidden_even_from_staff(db, id)
  }

  claim if succeeds and not is_shared.value { access.is_hidden_even_from_staff(db, id) }

  // Editing never shares an entry or lifts its mark, even if its writer is a coordinator.
  claim access.entry_of(db, id)?.is_shared == access.entry_of(old db, id)?.is_shared
  claim identical(db.marks, old db.marks) and db.entries.differs_only_at(old db.entries, id)
  claim if succeeds { access.entry_of(db, id)?.writing == result.writing }
  claim if succeeds and access.entry_of(old db, id)?.writing.date != result.writing.date {
    result.writing.date <= clock.today_for(db, user.id, now)
  }

  saved = access.own_entry(db, user, id)
  Rewrite { writing, private_stamp } = change.over(Rewrite { writing: saved.writing })
  if saved.is_shared {
    private_typing.check_meant_for_others(is_shared, private_stamp, warned_of)
  }

  if writing == saved.writing.value { return Rewrite { writing } }
  if writing.date != saved.writing.date {
    check_date(writing, clock.today_for(db, user.id, now), field: "writing.date")
  }

  revised = Entry { ..saved, writing: Frozen.of(writing), revision: saved.revision + 1 }
  db.entries.put(id, Private(user.id, revised))
  Rewrite { writing }
}

// This takes only an id, so that nothing can stand in the way of taking an entry back.
export mutation withdraw(user: User, edit db: State, id: Text) {
  claim succeeds == ((old db).entries.row(id)?.owner == user.id)
  claim if succeeds { access.is_hidden_even_from_staff(db, id) }

  claim access.entry_of(db, id)?.writing == access.entry_of(old db, id)?.writing
  claim identical(db.marks, old db.marks) and db.entries.differs_only_at(old db.entries, id)

  saved = access.own_entry(db, user, id)
  db.entries.put(id, Private(user.id, Entry { ..saved, is_shared: false }))
}

// The entry may have been rewritten on another device, in words that weren't meant for others.
export mutation share(user: User, edit db: State, seen: Seen<OwnEntry>) {
  claim if succeeds {
    access.entry_of(db, seen.value.id) is some(entry)
      and entry.is_shared
      and entry.writing == seen.value.writing
  }

  claim identical(db.marks, old db.marks)
    and db.entries.differs_only_at(old db.entries, seen.value.id)

  id = seen.value.id
  saved = access.own_entry(db, user, id)
  seen.check_unchanged(shown(id, saved))
  db.entries.put(id, Private(user.id, Entry { ..saved, is_shared: true }))
}

export mutation delete(user: User, edit db: State, seen: Seen<OwnEntry>) {
  claim if succeeds { db.entries.row(seen.value.id) is none }
  claim db.entries.differs_only_at(old db.entries, seen.value.id)
    and db.marks.differs_only_at(old db.marks, seen.value.id)

  id = seen.value.id
  seen.check_unchanged(shown(id, access.own_entry(db, user, id)))
  db.entries.remove(id)
  db.marks.remove(id)
  _ = db.reports.remove_range(:under(id))
  _ = db.thanks.remove_range(:under(id))
}

fn shown(id: Text, entry: Entry) -> OwnEntry {
  OwnEntry { id, writing: entry.writing, is_shared: entry.is_shared }
}

fn check_date(writing: Writing, today: time.Date, field: Str) {
  if writing.date > today {
    fail calls.invalid("An entry can't be dated in the future.", field: field)
  }
}
