// Finds where a day falls between one person's milestones, and which of another's days that is.
// Days here are day numbers, so they can be subtracted.
import time { DayNumber }
import ./journey { Journey }
import ./milestones { Milestone, milestone_count, Stage }

// A journey's milestones as they stand on some day.
pub data Course { days: List<DayNumber> }
  where days.size == milestone_count
    and days[0] <= days[1] <= days[2] <= days[3] <= days[4] <= days[5]

// A milestone that's only planned counts as tomorrow at the earliest. Otherwise someone whose
// permit is late would be read, and read to, as if they had it.
pub fn course_of(journey: Journey, today: time.Date) -> Course {
  claim every i in 0..milestone_count {
    day = journey.dates[i].day_number()
    result.days[i] == if i < Int(journey.stage) { day } else { max(day, today.day_number() + 1) }
  }

  claim identical(result, course_on(journey, today))

  tomorrow = DayNumber(today.day_number() + 1)
  days: List<DayNumber> = List.filled_by(milestone_count, i => {
    day = journey.dates[i].day_number()
    if i < Int(journey.stage) { day } else { max(day, tomorrow) }
  })

  Course { days }
}

// What `course_of` gives, for claims. That would panic on the calendar's last day, and this can't.
pub spec fn course_on(journey: Journey, today: time.Date) -> Course {
  opaque

  claim every i in 0..milestone_count { result.days[i] == counts_as(journey, i, today) }

  Course {
    days: [
      counts_as(journey, 0, today),
      counts_as(journey, 1, today),
      counts_as(journey, 2, today),
      counts_as(journey, 3, today),
      counts_as(journey, 4, today),
      counts_as(journey, 5, today),
    ],
  }
}

spec fn counts_as(journey: Journey, index: Int, today: time.Date) -> DayNumber {
  require 0 <= index < milestone_count

  day = journey.dates[index].day_number()
  if index < Int(journey.stage) { day } else { max(day, min(today.day_number() + 1, 2_932_896)) }
}

pub fn Course.day_of(self, milestone: Milestone) -> DayNumber { @days[Int(milestone)] }

pub fn Course.total_days(self) -> Int { @day_of(:settled) - @day_of(:offer) }

// A milestone's own day belongs to the stage that begins on it.
pub fn Course.stage_at(self, day: Int) -> Stage {
  claim every i in 0..milestone_count { (@days[i] <= day) == (i < Int(result)) }

  Stage.all[@days.count(milestone_day => milestone_day <= day)]
}

// The day that a stage is measured from. The first has no beginning, so it counts back from its
// end.
pub fn Course.anchor(self, stage: Stage) -> DayNumber { @days[max(Int(stage) - 1, 0)] }

// In days. The first and last stages are open at one end, so they have none.
pub fn Course.length(self, stage: Stage) -> Int? {
  if stage is :deciding | :living { return none }
  @days[Int(stage)] - @days[Int(stage) - 1]
}

// Where a day is in a move: `elapsed` days from the anchor of a stage that's `length` days long.
pub data Position { stage: Stage, elapsed: Int, length: Int? }

pub fn Course.position_of(self, day: DayNumber) -> Position {
  spec passed = Int(@stage_at(day))
  claim Int(result.stage) == passed
  claim result.elapsed == day - @days[max(passed - 1, 0)]
  claim if 0 < passed < milestone_count {
    result.length is some(length)
      and length == @days[passed] - @days[passed - 1]
      and 0 <= result.elapsed < length
  } else {
    result.length is none
  }

  stage = @stage_at(day)
  Position { stage, elapsed: day - @anchor(stage), length: @length(stage) }
}

// The reader's day that matches the writer's `day`.
pub fn stretch(day: DayNumber, writer: Course, reader: Course) -> Int {
  spec passed = Int(writer.stage_at(day))

  // It's the same proportion of the way between the same two milestones, rounded down to a day.
  claim if 0 < passed < milestone_count {
    theirs = writer.days[passed] - writer.days[passed - 1]
    yours = reader.days[passed] - reader.days[passed - 1]
    elapsed = result - reader.days[passed - 1]
    elapsed * theirs <= (day - writer.days[passed - 1]) * yours < (elapsed + 1) * theirs
  }

  claim if passed == 0 { reader.days[0] - result == writer.days[0] - day }
  claim if passed == milestone_count { result - reader.days[5] == day - writer.days[5] }

  // Advice for before a milestone never turns up after it, nor advice for after it before.
  claim every i in 0..milestone_count {
    if day < writer.days[i] { result <= reader.days[i] } else { result >= reader.days[i] }
  }

  // So a writer's own entries stay on their own dates.
  claim if writer.days == reader.days { result == day }

  Position { stage, elapsed, length } = writer.position_of(day)
  if length is some(theirs) and reader.length(stage) is some(yours) {
    reader.anchor(stage) + elapsed * yours / theirs
  } else {
    reader.anchor(stage) + elapsed
  }
}

// However the dates are stretched, a later day never lands before an earlier one.
pub proof fn stretch_keeps_order(
  earlier: DayNumber,
  later: DayNumber,
  writer: Course,
  reader: Course,
) {
  claim if earlier <= later {
    stretch(earlier, writer, reader) <= stretch(later, writer, reader)
  }
}
