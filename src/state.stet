// What the server saves, and the rules that it follows. Rows are held in memory, and each change is
// synced to a log on disk before the reply is sent.
import time
import server/members
import server/private_rows { Private }
import server/saved_state
import server/store
import ../share/journey { Journey }
import ../share/profile { Profile }
import ../share/writing { Note, Writing }
import ./roles { Role }

// A form shows the message that follows each `where`.
pub type UserName = Text
  where not it.is_blank() and it.char_count() <= 100, "Enter a name of up to 100 characters."

// In minutes. These are the furthest that any time zone is from UTC.
pub type UtcOffset = Int where -12 * 60 <= it <= 14 * 60

pub data Diary { profile: Profile, journey: Journey }

// An entry that isn't shared is private, whether it began that way or was withdrawn. `revision`
// goes up whenever its writing changes.
pub data Entry { writing: Writing, is_shared: Bool, revision: Int = 1 }

pub data EntryIndexes { writer: store.Index<Text> }

pub EntryIndexes is store.Indexes<Text, Private<Entry>> {
  fn add_keys(edit self, _id: Text, stored: Private<Entry>) { @writer.add(stored.owner) }
}

// Says that an entry is outdated. It's kept apart from the entry, which only its writer can change.
pub data Mark { reason: Note, coordinator_id: Text, marked_at: Moment, revision: Int }

pub fn Entry.is_revised_since(self, mark: Mark) -> Bool { @revision != mark.revision }

pub type State {
  // By user id. Show these to others, and not email addresses.
  pub names: store.Table<Text, UserName> = store.Table(),
  pub utc_offsets: store.Table<Text, UtcOffset> = store.Table(),   // by user id
  pub diaries: store.Table<Text, Private<Diary>> = store.Table(),  // by user id
  pub entries: store.Table<Text, Private<Entry>, store.InMemory, EntryIndexes> = store.Table(),
  pub marks: store.Table<Text, Mark> = store.Table(),            // by entry id
  pub reports: store.Table<(Text, Text), Note> = store.Table(),  // by entry id and reader
}

pub State is store.Tables

pub const database = saved_state.Database<State>.new()

// Users sign in with an email address that they've shown is theirs. Their session is in a cookie.
pub const store_options: saved_state.Options = saved_state.Options {
  members: members.Options {
    token_transport: :cookie,
    names: :confirmed_emails,
    // So that an admin who leaves can be removed by another. Any admin can then demote or disable
    // the rest, so say that in your README.
    top_role: Role.admin.rank(),
  },
}

pub State is saved_state.Stored {
  keeps_members = true
  keeps_jobs = true
  staff_role = Role.coordinator.rank()  // The lowest rank for an export that takes `Staff`.

  // This runs after every change, whichever mutation, job or sign-up made it. If a rule is broken,
  // nothing is saved.
  fn rules(before: State, after: State, edit tx: saved_state.Tx) {
    State { names, utc_offsets, diaries, entries, marks, reports } = after

    is_coordinator = tx.role >= Role.coordinator.rank()

    only_own_name = names.all_changes(before.names, (member_id, _, _) => member_id == tx.user_id)
    tx.guard_rule("only a coordinator can set someone else's name", only_own_name or is_coordinator)

    only_own_clock = utc_offsets.all_changes(before.utc_offsets, (id, _, _) => id == tx.user_id)
    tx.guard_rule("nobody sets someone else's clock", only_own_clock)

    only_own_diary = diaries.all_changes(before.diaries, (owner_id, _, _) => owner_id == tx.user_id)
    kept_own_diary = tx.keeps_rule("only its owner can change a diary or its dates", only_own_diary)
    proved require kept_own_diary

    only_own_entries = entries.all_old_rows(before.entries, row => row.owner == tx.user_id)
      and entries.all_new_values(before.entries, row => row.owner, id => id == tx.user_id)
    kept_own_entries = tx.keeps_rule("only its writer can change an entry", only_own_entries)
    proved require kept_own_entries

    only_coordinators_mark = marks.all_changes(before.marks, (id, _, mark) => {
      is_coordinator or (mark is none and not entries.has(id))
    })

    kept_marks = tx.keeps_rule(
      "only a coordinator can mark an entry, and the mark lasts until one lifts it",
      only_coordinators_mark,
    )
    proved require kept_marks

    only_own_reports = reports.all_changes(before.reports, ((id, reader_id), _, report) => {
      reader_id == tx.user_id or (report is none and (is_coordinator or not entries.has(id)))
    })

    tx.guard_rule("nobody reports in someone else's name", only_own_reports)

    // The mutations go by the mover's own clock, and this by the furthest ahead that one can be.
    latest_today = time.date(tx.now + 14h)
    nothing_reached_early = diaries.all_changes(before.diaries, (_, _, stored) => {
      row = stored else return true
      reached = row.read(private_rows.read_as(row.owner))?.journey.last_reached() else return true
      reached <= latest_today
    })

    tx.guard_rule("a milestone in the future hasn't happened", nothing_reached_early)

    nothing_written_early = entries.all_new_values(
      before.entries,
      row => row.read(private_rows.read_as(row.owner))?.writing.date,
      written => written is some(date) and date <= latest_today,
    )
    tx.guard_rule("no entry is dated in the future", nothing_written_early)
  }

  fn invariants(before: State, after: State, edit checks: saved_state.Checks) {
    State { diaries, entries, marks, reports, .. } = after

    entries_have_diaries = entries.all_new_values(
      before.entries,
      row => row.owner,
      id => diaries.has(id),
    )
      and diaries.all_changes(before.diaries, (id, _, _) => {
        diaries.has(id) or entries.count_by(it => it.writer, id) == 0
      })

    checks.guard_rule("an entry's writer has dates to place it by", entries_have_diaries)

    marks_have_entries = marks.all_changes(
      before.marks,
      (id, _, mark) => mark is none or entries.has(id),
    ) and entries.all_changes(before.entries, (id, _, _) => entries.has(id) or not marks.has(id))
    checks.guard_rule("a mark goes with its entry", marks_have_entries)

    reports_have_entries = reports.all_changes(
      before.reports,
      ((id, _), _, report) => report is none or entries.has(id),
    )
      and entries.all_changes(
        before.entries,
        (id, _, _) => entries.has(id) or reports.count_under(id) == 0,
      )
    checks.guard_rule("reports go with their entry", reports_have_entries)
  }
}
