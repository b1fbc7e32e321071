// The tests behind `State.rules` and `State.invariants`. Each is given the State after a change,
// and looks only at the rows that differ from `before`.
part of state

// ## Who may change what

fn is_coordinator(tx: saved_state.Tx) -> Bool { tx.role >= Role.coordinator.rank() }

fn State.only_own_name(self, before: State, tx: saved_state.Tx) -> Bool {
  is_coordinator(tx) or @names.all_changes(before.names, (id, _, _) => id == tx.user_id)
}

fn State.only_admins_choose_joining(self, before: State, tx: saved_state.Tx) -> Bool {
  @joining == before.joining or tx.role >= Role.admin.rank()
}

// Every account is given a name as it's made. ADMIN_EMAIL's counts as added by that admin.
fn State.newcomers_are_invited(self, before: State, tx: saved_state.Tx) -> Bool {
  before.joining is :anyone
    or is_coordinator(tx)
    or @names.all_changes(before.names, (_, old_name, _) => old_name is not none)
}

fn State.inviters_are_true(self, before: State, tx: saved_state.Tx) -> Bool {
  @inviters.all_changes(before.inviters, (id, _, inviter_id) => {
    is_coordinator(tx) and (inviter_id == tx.user_id or (inviter_id is none and not @names.has(id)))
  })
}

fn State.only_own_clock(self, before: State, tx: saved_state.Tx) -> Bool {
  @utc_offsets.all_changes(before.utc_offsets, (id, _, _) => id == tx.user_id)
}

fn State.only_own_diary(self, before: State, tx: saved_state.Tx) -> Bool {
  @diaries.all_changes(before.diaries, (id, _, _) => id == tx.user_id)
}

fn State.only_own_entries(self, before: State, tx: saved_state.Tx) -> Bool {
  @entries.all_old_rows(before.entries, row => row.owner == tx.user_id)
    and @entries.all_new_values(before.entries, row => row.owner, id => id == tx.user_id)
}

fn State.only_coordinators_mark(self, before: State, tx: saved_state.Tx) -> Bool {
  @marks.all_changes(before.marks, (id, _, mark) => {
    is_coordinator(tx) or (mark is none and not @entries.has(id))
  })
}

// Deleting an entry takes its mark and its reports with it, which judges nothing.
fn State.nobody_judges_own_entry(self, before: State, tx: saved_state.Tx) -> Bool {
  @marks.all_changes(before.marks, (id, _, _) => @entries.get(id)?.owner != tx.user_id)
    and @reports.all_changes(
      before.reports,
      ((id, _), _, _) => @entries.get(id)?.owner != tx.user_id,
    )
}

fn State.only_own_reports(self, before: State, tx: saved_state.Tx) -> Bool {
  @reports.all_changes(before.reports, ((id, reader_id), _, report) => {
    reader_id == tx.user_id or (report is none and (is_coordinator(tx) or not @entries.has(id)))
  })
}

fn State.only_own_thanks(self, before: State, tx: saved_state.Tx) -> Bool {
  @thanks.all_changes(before.thanks, ((id, reader_id), _, given) => {
    reader_id == tx.user_id or (given is none and not @entries.has(id))
  })
}

fn State.only_own_list(self, before: State, tx: saved_state.Tx) -> Bool {
  @todo_lists.all_changes(before.todo_lists, (id, _, _) => id == tx.user_id)
}

fn State.only_own_considered(self, before: State, tx: saved_state.Tx) -> Bool {
  @considered.all_changes(before.considered, ((reader_id, _), _, _) => reader_id == tx.user_id)
}

// ## Dates

// The mutations go by the mover's own clock, and the rules by the furthest ahead that one can be.
pub fn latest_today(now: Moment) -> time.Date { time.date(now + 14h) }

fn State.nothing_reached_early(self, before: State, now: Moment) -> Bool {
  @diaries.all_new_values(
    before.diaries,
    row => row.read(private_rows.read_as(row.owner))?.journey.last_reached(),
    reached => reached is none or (reached is some(date) and date <= latest_today(now)),
  )
}

fn State.nothing_written_early(self, before: State, now: Moment) -> Bool {
  @entries.all_new_values(
    before.entries,
    row => row.read(private_rows.read_as(row.owner))?.writing.date,
    written => written is some(date) and date <= latest_today(now),
  )
}

// ## Size

// Only a diary that gains an entry is counted, so one that was larger already can still be edited.
fn State.diaries_have_room(self, before: State) -> Bool {
  @entries.all_new_values(
    before.entries,
    row => row.owner,
    id => @entries.count_by(it => it.writer, id) <= most_entries_in_a_diary,
  )
}

// ## Rows that refer to others

// A diary with any other owner couldn't be read, and its entries would vanish from every timeline.
fn State.diaries_match_owners(self, before: State) -> Bool {
  @diaries.all_changes(before.diaries, (id, _, diary) => diary is none or diary?.owner == id)
}

fn State.lists_match_owners(self, before: State) -> Bool {
  @todo_lists.all_changes(before.todo_lists, (id, _, list) => list is none or list?.owner == id)
}

fn State.entries_have_diaries(self, before: State) -> Bool {
  @entries.all_new_values(before.entries, row => row.owner, id => @diaries.has(id))
    and @diaries.all_changes(before.diaries, (id, _, _) => {
      @diaries.has(id) or @entries.count_by(it => it.writer, id) == 0
    })
}

fn State.remarks_have_entries(self, before: State) -> Bool {
  @marks.all_changes(before.marks, (id, _, mark) => mark is none or @entries.has(id))
    and @reports.all_changes(before.reports, ((id, _), _, note) => note is none or @entries.has(id))
    and @thanks.all_changes(before.thanks, ((id, _), _, given) => given is none or @entries.has(id))
    and @entries.all_changes(before.entries, (id, _, _) => @entries.has(id) or not @has_remarks(id))
}

fn State.has_remarks(self, id: Str) -> Bool {
  @marks.has(id) or @reports.count_under(id) > 0 or @thanks.count_under(id) > 0
}
