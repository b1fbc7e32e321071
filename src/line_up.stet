// Merges many writers' entries into one reader's timeline.
import time { DayNumber }
import ../share/milestones { Stage }
import ../share/stretch { Course, stretch, stretch_keeps_order }
import ./access { Readable }

// An entry, with the milestones that it's stretched from.
pub data Written { source: Readable, course: Course }

pub fn Written.day(self) -> DayNumber { @source.entry.writing.date.day_number() }

// `day` is the reader's.
pub data Placed { written: Written, day: Int }

pub fn Placed.stage(self) -> Stage { @written.course.stage_at(@written.day()) }

pub fn line_up(entries: [Written], reader: Course) -> List<Placed> {
  // No entry is lost or repeated, and each is on the day that matches its own.
  claim is_permutation(result, entries.map(entry => place(entry, reader)))
  claim every placed in result {
    placed.day == stretch(placed.written.day(), placed.written.course, reader)
  }

  claim if entries.all_distinct(entry => entry.source.id) {
    result.all_distinct(placed => placed.written.source.id)
  }

  // The timeline runs forward.
  claim every j in 0..result.size {
    every i in 0..j { result[i].day <= result[j].day }
  }

  // One writer's entries keep their order, even if they're squeezed into a single day. Ids grow,
  // so those with the same date are in the order that they were added.
  claim every j in 0..result.size {
    every i in 0..j { keeps_order(result[i].written, result[j].written) }
  }

  var placed = entries.map(entry => place(entry, reader))
  placed.sort_by(
    it => (
      it.day,
      how_far_through(it.written.day(), it.written.course),
      it.written.day(),
      it.written.source.id[..],
    )
  )

  prove every j in 0..placed.size {
    every i in 0..j { keeps_order(placed[i].written, placed[j].written) }
  } by {
    stretch_keeps_order(
      placed[j].written.day(),
      placed[i].written.day(),
      placed[i].written.course,
      reader,
    )
    how_far_keeps_order(placed[j].written.day(), placed[i].written.day(), placed[i].written.course)
  }

  placed
}

pub spec fn keeps_order(first: Written, second: Written) -> Bool {
  if identical(first.course, second.course) {
    first.day() < second.day()
      or (first.day() == second.day() and first.source.id <= second.source.id)
  }
}

fn place(written: Written, reader: Course) -> Placed {
  Placed { written, day: stretch(written.day(), written.course, reader) }
}

const steps_in_a_stage = 1_000_000

// How far through the move a day is. This orders the entries that land on the same day.
fn how_far_through(day: DayNumber, course: Course) -> (Int, Int) {
  position = course.position_of(day)
  length = position.length else return (Int(position.stage), position.elapsed)
  (Int(position.stage), position.elapsed * steps_in_a_stage / length)
}

proof fn how_far_keeps_order(earlier: DayNumber, later: DayNumber, course: Course) {
  claim if earlier <= later {
    how_far_through(earlier, course) <= how_far_through(later, course)
  }
}
