// Something that has to be done a fixed number of days from a milestone. Unlike an entry's date,
// that's never stretched.
import time
import ./milestones { Milestone }
import ./profile { Province }
import ./progress { Progress }

pub type Task = Text
  where not it.is_blank() and it.char_count() <= 120, "Say what to do, in up to 120 characters."

pub type DayCount = Int where 0 <= it <= 365, "Enter from 0 to 365 days."

pub type Side = before | after

pub data Timing { days: DayCount, side: Side, milestone: Milestone }

// With no province, it's for all of Canada.
pub data Deadline { task: Task, timing: Timing, province: Province? }

// It's estimated until its milestone has been reached.
pub data Due { date: time.Date, is_estimated: Bool }

pub fn Timing.due_for(self, reader: Progress) -> Due {
  day = reader.course.day_of(@milestone) + @days_after()
  Due {
    date: time.Date.from_day_number(day),
    is_estimated: not reader.journey.stage.is_past(@milestone),
  }
}

// No days before a milestone is the same as none after it.
pub fn Timing.is_same_as(self, other: Timing) -> Bool {
  @milestone == other.milestone and @days_after() == other.days_after()
}

pub fn Timing.days_after(self) -> Int {
  if @side is :after { @days } else { -@days }
}
