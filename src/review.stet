// What coordinators do: decide whether an entry's advice is outdated.
import calls { Seen }
import server/backend { Staff, Tx, User }
import ../share/profile { Profile }
import ../share/writing { Note, Writing }
import ./access
import ./access { Readable }
import ./account
import ./state { Mark, State }

// `revised` is an outdated entry that its writer has edited since it was marked.
pub type Status = reported | revised | outdated | current

pub data ShownMark { reason: Text, coordinator: Text, marked_at: Moment }

pub data ShownReport { reader: Text, note: Text }

// All that a coordinator's decision depends on.
pub data Case {
  key id: Text,
  writing: Writing,
  writer: Text,
  profile: Profile,
  status: Status,
  mark: ShownMark?,
  reports: List<ShownReport>,
}

export query one(staff: Staff, db: State, id: Text) -> Case {
  // A coordinator can open every entry that someone else shares. Any other is refused as if it
  // didn't exist.
  claim succeeds == access.may_review(db, staff, id)
  claim if fails {
    fails calls.CallError(refusal) and identical(refusal, access.no_longer_shared())
  }

  // Nobody reads the reports on their own entry.
  claim if db.entries.row(id)?.owner == staff.id { fails }

  claim if succeeds {
    access.saved(db, id) is some(found)
      and (result.id, result.writing, result.profile)
        == (id, found.entry.writing, found.diary.profile)
  }

  case_of(db, access.entry_to_review(db, staff, id))
}

// Marking a revised entry again says that it's still outdated.
export mutation mark_outdated(
  staff: Staff,
  edit db: State,
  edit tx: Tx,
  seen: Seen<Case>,
  reason: Note,
) {
  claim if succeeds { access.may_review(old db, staff, seen.value.id) }
  claim if succeeds {
    db.marks.row(seen.value.id)?.reason == reason and access.is_hidden(db, seen.value.id)
  }

  claim db.marks.differs_only_at(old db.marks, seen.value.id)

  found = unchanged(db, tx, staff, seen)
  mark = Mark {
    reason,
    coordinator_id: staff.id,
    marked_at: tx.now,
    revision: found.entry.revision,
  }

  db.marks.put(found.id, mark)
  _ = db.reports.remove_range(:under(found.id))
}

// Lifts the mark, or dismisses the reports.
export mutation mark_current(staff: Staff, edit db: State, edit tx: Tx, seen: Seen<Case>) {
  claim if succeeds { access.may_review(old db, staff, seen.value.id) }
  claim if succeeds {
    every user: User { access.may_read(db, user, seen.value.id) }
  }

  claim db.marks.differs_only_at(old db.marks, seen.value.id)

  found = unchanged(db, tx, staff, seen)
  db.marks.remove(found.id)
  _ = db.reports.remove_range(:under(found.id))
}

fn unchanged(db: State, tx: Tx, staff: Staff, seen: Seen<Case>) -> Readable {
  // The store's rules go by `tx.user_id`, and their proofs don't know that it's the caller's.
  require staff.id == tx.user_id

  found = access.entry_to_review(db, staff, seen.value.id)
  seen.check_unchanged(case_of(db, found))
  found
}

fn case_of(db: State, found: Readable) -> Case {
  Case {
    id: found.id,
    writing: found.entry.writing,
    writer: account.name_of(db, found.writer_id),
    profile: found.diary.profile,
    status: status_of(db, found),
    mark: db.marks.get(found.id).map(mark => ShownMark {
      reason: mark.reason,
      coordinator: account.name_of(db, mark.coordinator_id),
      marked_at: mark.marked_at,
    }),
    reports: db.reports.all()
      .under(found.id)
      .map(row => ShownReport { reader: account.name_of(db, row.key().1), note: row.value() }),
  }
}

pub fn status_of(db: State, found: Readable) -> Status {
  if db.reports.count_under(found.id) > 0 { return :reported }
  mark = db.marks.get(found.id) else return :current
  if found.entry.is_revised_since(mark) { :revised } else { :outdated }
}
