// Something that has to be done a fixed number of days from a milestone. Unlike an entry's date,
// that's never stretched.
import ./milestones { Milestone }
import ./profile { Province }

pub type Task = Text
  where not it.is_blank() and it.char_count() <= 120, "Say what to do, in up to 120 characters."

pub type DayCount = Int where 0 <= it <= 365, "Enter from 0 to 365 days."

pub type Side = before | after

pub data Timing { days: DayCount, side: Side, milestone: Milestone }

// With no province, it's for all of Canada.
pub data Deadline { task: Task, timing: Timing, province: Province? }
