// What the server saves, and the rules that it follows. Rows are held in memory, and each change is
// synced to a log on disk before the reply is sent.
part rules

import time
import server/members
import server/private_rows { Private }
import server/saved_state
import server/store
import ../share/deadlines { Task, Timing }
import ../share/journey { Journey }
import ../share/profile { Profile }
import ../share/writing { Note, Writing }
import ./roles { Role }

// A form shows the message that follows each `where`.
pub type UserName = Text
  where not it.is_blank() and it.char_count() <= 100, "Enter a name of up to 100 characters."

// In minutes. These are the furthest that any time zone is from UTC.
pub type UtcOffset = Int where -12 * 60 <= it <= 14 * 60

pub data Diary { profile: Profile, journey: Journey }

// An entry that isn't shared is private, whether it began that way or was withdrawn. `revision`
// goes up whenever its writing changes. A timeline holds every entry at once, so the writing is
// Frozen. Copies of it would soon fill a request's memory.
pub data Entry { writing: Frozen<Writing>, is_shared: Bool, revision: Int = 1 }

// Every timeline is worked out from all the entries, so one writer mustn't be able to swamp them.
pub const most_entries_in_a_diary = 2_000

pub data EntryIndexes { writer: store.Index<Text> }

pub EntryIndexes is store.Indexes<Text, Private<Entry>> {
  fn add_keys(edit self, _id: Text, stored: Private<Entry>) { @writer.add(stored.owner) }
}

// Says that an entry is outdated. It's kept apart from the entry, which only its writer can change.
pub data Mark { reason: Note, coordinator_id: Text, marked_at: Moment, revision: Int }

pub fn Entry.is_revised_since(self, mark: Mark) -> Bool { @revision != mark.revision }

// A to-do from an entry keeps none of its words, so they can't outlast it. The entry may be gone.
pub type Source = own(task: Task) | entry(id: Text)

// Its due date isn't saved, since that follows its owner's milestones. If an entry's task was
// showing when it was ticked, `ticked_task` is its digest, and the to-do is only done while it has
// that task.
pub data Todo {
  id: Text,
  source: Source,
  timing: Timing,
  is_ticked: Bool = false,
  ticked_task: [u8; 32]? = none,
}

// Lists have always been saved with this name for the tick.
pub Todo is store.Row { is_ticked as "is_done" }

pub fn Todo.own_task(self) -> Task? {
  if @source is :own(task) { task } else { none }
}

pub fn Todo.entry_id(self) -> Text? {
  if @source is :entry(id) { id } else { none }
}

pub const most_todos = 200

// In the order that they were added.
pub data TodoList { todos: List<Todo> } where todos.size <= most_todos

// Whether people can create their own accounts, or staff have to invite each of them.
pub type Joining = anyone | invitation_only

pub data InviterIndexes { inviter: store.Index<Text> }

pub InviterIndexes is store.Indexes<Text, Text> {
  fn add_keys(edit self, _invitee_id: Text, inviter_id: Text) { @inviter.add(inviter_id) }
}

pub type State {
  pub joining: Joining = :anyone,

  // By user id. Show these to others, and not email addresses.
  pub names: store.Table<Text, UserName> = store.Table(),
  pub utc_offsets: store.Table<Text, UtcOffset> = store.Table(),   // by user id
  pub diaries: store.Table<Text, Private<Diary>> = store.Table(),  // by user id
  pub entries: store.Table<Text, Private<Entry>, store.InMemory, EntryIndexes> = store.Table(),
  pub marks: store.Table<Text, Mark> = store.Table(),                    // by entry id
  pub reports: store.Table<(Text, Text), Note> = store.Table(),          // by entry id and reader
  pub thanks: store.Table<(Text, Text), Moment> = store.Table(),         // by entry id and reader
  pub todo_lists: store.Table<Text, Private<TodoList>> = store.Table(),  // by user id

  // The entries whose deadlines a reader has ever added or dismissed, by reader and entry id. These
  // outlast their entries, since only that reader may change them.
  pub considered: store.Table<(Text, Text), Moment> = store.Table(),

  // The id of whoever last invited each person, by that person's id. It stays once they accept.
  pub inviters: store.Table<Text, Text, store.InMemory, InviterIndexes> = store.Table(),
}

pub State is store.Tables

pub const database = saved_state.Database<State>.new()

// Users sign in with an email address that they've shown is theirs. Their session is in a cookie.
pub const store_options: saved_state.Options = saved_state.Options {
  members: members.Options {
    token_transport: :cookie,
    names: :confirmed_emails,
    // Any admin can demote or disable the rest, so that one who leaves can be removed.
    top_role: Role.admin.rank(),
  },
}

pub State is saved_state.Stored {
  keeps_members = true
  keeps_jobs = true
  staff_role = Role.coordinator.rank()  // The lowest rank for an export that takes `Staff`.

  // This runs after every change, whichever mutation, job or sign-up made it. If a rule is broken,
  // nothing is saved.
  fn rules(before: State, after: State, edit tx: saved_state.Tx) {
    // A new table won't compile until it's listed here, so that nobody forgets to give it a rule.
    State {
      joining: _,
      names: _,
      utc_offsets: _,
      diaries: _,
      entries: _,
      marks: _,
      reports: _,
      thanks: _,
      todo_lists: _,
      considered: _,
      inviters: _,
    } = after

    kept_diary = tx.keeps_rule(
      "only its owner can change a diary or its dates",
      after.only_own_diary(before, tx),
    )
    proved require kept_diary

    kept_entries =
      tx.keeps_rule("only its writer can change an entry", after.only_own_entries(before, tx))
    proved require kept_entries

    kept_sizes =
      tx.keeps_rule("a full diary takes no more entries", after.diaries_have_room(before))
    proved require kept_sizes

    kept_marks = tx.keeps_rule(
      "only a coordinator can mark an entry, and the mark lasts until one lifts it",
      after.only_coordinators_mark(before, tx),
    )
    proved require kept_marks

    kept_judges = tx.keeps_rule(
      "nobody marks their own entry, lifts its mark or dismisses its reports",
      after.nobody_judges_own_entry(before, tx),
    )
    proved require kept_judges

    kept_names = tx.keeps_rule(
      "only a coordinator can set someone else's name",
      after.only_own_name(before, tx),
    )
    proved require kept_names

    kept_choice = tx.keeps_rule(
      "only an admin chooses who may join",
      after.only_admins_choose_joining(before, tx),
    )
    proved require kept_choice

    kept_invitations = tx.keeps_rule(
      "while joining is by invitation only, only staff add people",
      after.newcomers_are_invited(before, tx),
    )
    proved require kept_invitations

    kept_inviters = tx.keeps_rule(
      "staff invite in their own name, which stays until the invitee is removed",
      after.inviters_are_true(before, tx),
    )
    proved require kept_inviters

    kept_clocks =
      tx.keeps_rule("nobody sets someone else's clock", after.only_own_clock(before, tx))
    proved require kept_clocks

    kept_reports =
      tx.keeps_rule("nobody reports in someone else's name", after.only_own_reports(before, tx))
    proved require kept_reports

    kept_thanks =
      tx.keeps_rule("nobody thanks in someone else's name", after.only_own_thanks(before, tx))
    proved require kept_thanks

    kept_lists =
      tx.keeps_rule("only its owner can change a to-do list", after.only_own_list(before, tx))
    proved require kept_lists

    kept_considered = tx.keeps_rule(
      "nobody adds or dismisses a deadline for someone else",
      after.only_own_considered(before, tx),
    )
    proved require kept_considered

    kept_milestones = tx.keeps_rule(
      "no milestone is reached in the future",
      after.nothing_reached_early(before, tx.now),
    )
    proved require kept_milestones

    kept_dates =
      tx.keeps_rule("no entry is dated in the future", after.nothing_written_early(before, tx.now))
    proved require kept_dates
  }

  fn invariants(before: State, after: State, edit checks: saved_state.Checks) {
    kept_owners =
      checks.keeps_rule("a diary is saved under its owner's id", after.diaries_match_owners(before))
    proved require kept_owners

    kept_list_owners = checks.keeps_rule(
      "a to-do list is saved under its owner's id",
      after.lists_match_owners(before),
    )
    proved require kept_list_owners

    kept_writers =
      checks.keeps_rule("an entry's writer has dates", after.entries_have_diaries(before))
    proved require kept_writers

    kept_remarks = checks.keeps_rule(
      "what's said about an entry goes with it",
      after.remarks_have_entries(before),
    )
    proved require kept_remarks
  }
}
