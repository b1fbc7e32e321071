import ./state { Diary, Entry }
import ./support/samples { day, every_month, journey_of, sample_profile, writing_of }

// Day 0 is 2026-01-01 in these tests.
fn day_number(days: Int) -> DayNumber { DayNumber(day("2026-01-01").day_number() + days) }

fn course(days: [Int]) -> Course { Course { days: days.map(day_number) } }

fn written(id: Text, days: Int, writer: Course) -> Written {
  date = time.Date.from_day_number(day_number(days))
  entry = Entry { writing: Frozen.of(writing_of("{date}", id)), is_shared: true }
  diary = Diary { profile: sample_profile(), journey: journey_of(every_month, :living) }
  Written { source: Readable { id, writer_id: "ann", entry, diary }, course: writer }
}

test "entries that are squeezed into one day go by how far through its writer was" {
  (quick, slow) = (course([0, 10, 20, 30, 40, 50]), course([100, 200, 300, 400, 500, 600]))
  entries = [
    written("a: 90%", 19, quick),
    written("b: next stage", 20, quick),
    written("c: 50%", 250, slow),
    written("d: 20%", 12, quick),
    written("e: 20% again", 12, quick),
  ]

  placed = line_up(entries.reversed(), course([0, 5, 5, 9, 9, 9]))
  expect placed.map(it => it.written.source.id)
    == ["d: 20%", "e: 20% again", "c: 50%", "a: 90%", "b: next stage"]
  expect placed.all(it => it.day == day_number(5))
}

fn course_with_gaps(gaps: [u8; 6]) -> Course {
  course(List.filled_by(6, i => gaps[..i + 1].sum(gap => Int(gap) % 40)))
}

test "a writer's entries come out in the order of their dates" (
  days: List<u8>,
  writer_gaps: [u8; 6],
  reader_gaps: [u8; 6],
) {
  writer = course_with_gaps(writer_gaps)
  entries = days.map(days_in => written("{days_in}", days_in, writer))
  placed = line_up(entries, course_with_gaps(reader_gaps))
  expect placed.map(it => it.written.day()) == days.sorted().map(days_in => day_number(days_in))
}
