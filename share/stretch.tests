import ./journey { Day }

const quick = Course { days: [0, 10, 30, 40, 40, 100] }
const slow = Course { days: [1000, 1040, 1140, 1143, 1173, 1173] }

test "a day lands at the same proportion of the reader's stage" {
  expect stretch(15, quick, slow) == 1065  // A quarter of 20 days becomes a quarter of 100.
  expect stretch(1065, slow, quick) == 15
  expect stretch(39, quick, slow) == 1142  // Nine tenths of 3 days is rounded down to 2.
  expect stretch(30, quick, slow) == 1140
}

test "before the first milestone and after the last, a day keeps its distance" {
  expect stretch(-7, quick, slow) == 993
  expect stretch(107, quick, slow) == 1180
}

test "two milestones can share a day" {
  expect quick.stage_at(39) is :packing and quick.stage_at(40) is :settling
  expect stretch(each(40, 70, 99), quick, slow) == 1173
  expect stretch(1172, slow, quick) == 40
}

test "a plan that has passed counts as tomorrow, so the mover stays in their stage" {
  dates = [1, 2, 3, 4, 20, 21].map(day => Day(time.Date { year: 2027, month: 3, day }))
  today = time.Date { year: 2027, month: 3, day: 10 }
  course = course_of(Journey { dates, stage: :waiting }, today)
  expect course.days.map(day => day - today.day_number()) == [-9, -8, 1, 1, 10, 11]
  expect course.position_of(today.day_number())
    == Position { stage: :waiting, elapsed: 8, length: 9 }
}
