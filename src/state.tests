// These tests break each rule in `State.rules` on purpose. The mutations never do, so nothing else
// would notice if a rule were weakened or removed.
import ../share/milestones { Stage }
import ./samples { day, every_month, journey_of, sample_profile }

fn sample_diary() -> Diary {
  Diary { profile: sample_profile(), journey: journey_of(every_month, :waiting) }
}

// Returns whether the rules let `user_id` make this edit, starting from a State in which Ann has
// a diary.
fn is_allowed(user_id: Str, role: Int = 0, make_edit: fn(edit State)) -> Bool {
  var before = State {}
  before.diaries.insert("ann", Private("ann", sample_diary()))
  var after = copy before, tx = saved_state.fake_tx(user_id, day("2027-03-01").start_of_day(), role)
  make_edit(edit after)
  saved_state.run_rules(before, after, edit tx)
  tx.broken_rule is none  // It's an Error, whose text() is the rule's message, or else its name.
}

test "only a coordinator can set someone else's name" {
  expect is_allowed("ann", current => current.names.put("ann", "Ann"))
  expect not is_allowed("bo", current => current.names.put("ann", "Ann"))
  expect is_allowed("bo", Role.coordinator.rank(), current => current.names.put("ann", "Ann"))
}

test "only its owner can change a diary or its dates" {
  moved = Private("ann", Diary { ..sample_diary(), journey: journey_of(every_month, :living) })
  role = each(Role.all).rank()
  expect is_allowed("ann", role, current => current.diaries.put("ann", moved))
  expect not is_allowed("bo", role, current => current.diaries.put("ann", moved))
  expect not is_allowed("bo", role, current => current.diaries.remove("ann"))
}

test "nobody sets someone else's clock" {
  expect is_allowed("ann", current => current.utc_offsets.put("ann", 60))
  expect not is_allowed("bo", current => current.utc_offsets.put("ann", 60))
}

test "a milestone in the future hasn't happened" {
  dates = "2027-01-01 2027-02-01 2027-03-01 2027-03-02 2027-04-01 2027-05-01"
  stage = each(Stage.packing, Stage.landing)
  diary = Private("ann", Diary { ..sample_diary(), journey: journey_of(dates, stage) })
  expect is_allowed("ann", current => current.diaries.put("ann", diary)) == (stage is :packing)
}
