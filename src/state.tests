// These tests break each rule in `State.rules` on purpose. The mutations never do, so nothing else
// would notice if a rule were weakened or removed.
import ../share/milestones { Stage }
import ./support/samples { day, every_month, journey_of, sample_profile, writing_of }

fn sample_diary() -> Diary {
  Diary { profile: sample_profile(), journey: journey_of(every_month, :waiting) }
}

fn entry_by(writer: Str, date: Str = "2026-09-10") -> Private<Entry> {
  Private(writer, Entry { writing: Frozen.of(writing_of(date, "Photos")), is_shared: true })
}

const sample_mark = Mark {
  reason: "Old.",
  coordinator_id: "kim",
  marked_at: Moment.epoch(),
  revision: 1,
}

// Returns whether the rules let `user_id` make this edit, starting from a State in which Ann and Bo
// have diaries, and Ann has written two entries, of which one is marked outdated. Cy has thanked
// for and reported that one, has dismissed the other, and has a to-do list. Max invited Bo.
fn is_allowed(
  user_id: Str,
  role: Int = 0,
  joining: Joining = :anyone,
  make_edit: fn(edit State),
) -> Bool {
  var before = State { joining }
  before.names.insert("bo", "Bo")
  before.inviters.insert("bo", "max")
  before.diaries.insert("ann", Private("ann", sample_diary()))
  before.diaries.insert("bo", Private("bo", sample_diary()))
  before.entries.insert("1", entry_by("ann"))
  before.entries.insert("marked", entry_by("ann"))
  before.marks.insert("marked", sample_mark)
  before.reports.insert(("marked", "cy"), "Old.")
  before.thanks.insert(("marked", "cy"), Moment.epoch())
  before.todo_lists.insert("cy", Private("cy", TodoList { todos: [] }))
  before.considered.insert(("cy", "1"), Moment.epoch())
  var after = copy before, tx = saved_state.fake_tx(user_id, day("2027-03-01").start_of_day(), role)
  make_edit(edit after)
  saved_state.run_rules(before, after, edit tx)
  tx.broken_rule is none  // It's an Error, whose text() is the rule's message, or else its name.
}

test "only a coordinator can set someone else's name" {
  expect is_allowed("ann", current => current.names.put("ann", "Ann"))
  expect not is_allowed("bo", current => current.names.put("ann", "Ann"))
  expect is_allowed("bo", Role.coordinator.rank(), current => current.names.put("ann", "Ann"))
}

test "only an admin chooses who may join" {
  (role, was, now) = (each(Role.all), each(Joining.all), each(Joining.all))
  expect is_allowed("bo", role.rank(), joining: was, current => { current.joining = now })
    == (role is :admin or now == was)
}

test "while joining is by invitation only, only staff add people" {
  joining = each(Joining.all)
  expect is_allowed("eve", joining: joining, current => current.names.put("eve", "Eve"))
    == (joining is :anyone)
  expect is_allowed(
    "bo",
    Role.coordinator.rank(),
    joining: joining,
    current => current.names.put("eve", "Eve"),
  )
  expect is_allowed("bo", joining: joining, current => current.names.put("bo", "Bob"))
}

test "staff invite in their own name, which stays until the invitee is removed" {
  role = each(Role.all)
  may = role is not :mover
  expect is_allowed("kim", role.rank(), current => current.inviters.put("bo", "kim")) == may
  expect not is_allowed("kim", role.rank(), current => current.inviters.put("bo", "ann"))
  expect not is_allowed("max", role.rank(), current => current.inviters.remove("bo"))
  is_removed = is_allowed("kim", role.rank(), current => {
    current.names.remove("bo")
    current.inviters.remove("bo")
  })

  expect is_removed == may
}

test "only its owner can change a diary or its dates" {
  moved = Private("ann", Diary { ..sample_diary(), journey: journey_of(every_month, :living) })
  role = each(Role.all).rank()
  expect is_allowed("ann", role, current => current.diaries.put("ann", moved))
  expect not is_allowed("bo", role, current => current.diaries.put("ann", moved))
  expect not is_allowed("ann", role, current => current.diaries.remove("bo"))
}

test "a diary is saved under its owner's id" {
  expect is_allowed("cy", current => current.diaries.put("cy", Private("cy", sample_diary())))
  expect not is_allowed("cy", current => current.diaries.put("cy", Private("bo", sample_diary())))
}

test "nobody sets someone else's clock" {
  expect is_allowed("ann", current => current.utc_offsets.put("ann", 60))
  expect not is_allowed("bo", current => current.utc_offsets.put("ann", 60))
}

test "no milestone is reached in the future" {
  dates = "2027-01-01 2027-02-01 2027-03-01 2027-03-02 2027-04-01 2027-05-01"
  stage = each(Stage.packing, Stage.landing)
  diary = Private("ann", Diary { ..sample_diary(), journey: journey_of(dates, stage) })
  expect is_allowed("ann", current => current.diaries.put("ann", diary)) == (stage is :packing)
}

test "only its writer can change an entry" {
  role = each(Role.all).rank()
  expect is_allowed("ann", role, current => current.entries.put("2", entry_by("ann")))
  expect is_allowed("ann", role, current => current.entries.remove("1"))
  expect not is_allowed("bo", role, current => current.entries.put("2", entry_by("ann")))
  expect not is_allowed("bo", role, current => current.entries.put("1", entry_by("bo")))
  expect not is_allowed("bo", role, current => current.entries.remove("1"))
}

test "a full diary takes no more entries" {
  total = each(2_000, 2_001)
  is_added = is_allowed("ann", current => {
    for i in 2..total { current.entries.put("new {i}", entry_by("ann")) }
  })

  expect is_added == (total == 2_000)
}

test "no entry is dated in the future" {
  expect is_allowed("ann", current => current.entries.put("1", entry_by("ann", "2027-03-01")))
  expect not is_allowed("ann", current => current.entries.put("1", entry_by("ann", "2027-03-02")))
}

test "an entry's writer has dates to place it by" {
  expect is_allowed("bo", current => current.diaries.remove("bo"))
  expect not is_allowed("ann", current => current.diaries.remove("ann"))
  expect not is_allowed("cy", current => current.entries.put("2", entry_by("cy")))
}

test "only a coordinator can mark an entry, and the mark lasts until one lifts it" {
  role = each(Role.all)
  may = role is not :mover
  expect is_allowed("bo", role.rank(), current => current.marks.put("1", sample_mark)) == may
  expect is_allowed("bo", role.rank(), current => current.marks.remove("marked")) == may
}

test "nobody marks their own entry, lifts its mark or dismisses its reports" {
  role = each(Role.all).rank()
  expect not is_allowed("ann", role, current => current.marks.put("1", sample_mark))
  expect not is_allowed("ann", role, current => current.marks.remove("marked"))
  expect not is_allowed("ann", role, current => current.reports.remove(("marked", "cy")))
}

test "what's said about an entry goes with it" {
  expect not is_allowed("bo", current => current.reports.put(("9", "bo"), "Old."))
  expect not is_allowed("kim", Role.admin.rank(), current => current.marks.put("9", sample_mark))

  left_behind = each("nothing", "mark", "report", "thanks")
  is_deleted = is_allowed("ann", current => {
    current.entries.remove("marked")
    if left_behind != "mark" { current.marks.remove("marked") }
    if left_behind != "report" { current.reports.remove(("marked", "cy")) }
    if left_behind != "thanks" { current.thanks.remove(("marked", "cy")) }
  })

  expect is_deleted == (left_behind == "nothing")
}

test "nobody reports in someone else's name" {
  coordinator = Role.coordinator.rank()
  expect is_allowed("bo", current => current.reports.put(("1", "bo"), "Old."))
  expect not is_allowed("bo", coordinator, current => current.reports.put(("1", "cy"), "Old."))
  expect is_allowed("bo", coordinator, current => current.reports.remove(("marked", "cy")))
  expect not is_allowed("ann", current => current.reports.remove(("marked", "cy")))
}

test "nobody thanks in someone else's name" {
  role = each(Role.all).rank()
  expect is_allowed("bo", role, current => current.thanks.put(("1", "bo"), Moment.epoch()))
  expect not is_allowed("bo", role, current => current.thanks.put(("1", "cy"), Moment.epoch()))
  expect not is_allowed("bo", role, current => current.thanks.remove(("marked", "cy")))
}

test "only its owner can change a to-do list, which is saved under their id" {
  role = each(Role.all).rank()
  (anns, bos) = (Private("ann", TodoList { todos: [] }), Private("bo", TodoList { todos: [] }))
  expect is_allowed("ann", role, current => current.todo_lists.put("ann", anns))
  expect not is_allowed("bo", role, current => current.todo_lists.put("ann", anns))
  expect not is_allowed("bo", role, current => current.todo_lists.remove("cy"))
  expect not is_allowed("ann", role, current => current.todo_lists.put("ann", bos))
}

test "nobody adds or dismisses a deadline for someone else" {
  role = each(Role.all).rank()
  expect is_allowed("bo", role, current => current.considered.put(("bo", "1"), Moment.epoch()))
  expect not is_allowed("bo", role, current => current.considered.put(("ann", "1"), Moment.epoch()))
  expect not is_allowed("ann", role, current => current.considered.remove(("cy", "1")))
}
