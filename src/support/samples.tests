// Values that several files' tests share. A scene starts on 2027-03-01.
import time
import ../../share/deadlines { Deadline, Timing }
import ../../share/journey { Day, Journey }
import ../../share/milestones { Stage }
import ../../share/profile { Profile, Province }
import ../../share/writing { Writing }

// For a test in which it doesn't matter whose move it is.
pub const every_month = "2026-08-01 2026-09-01 2026-10-01 2026-11-01 2026-12-01 2027-01-01"

pub fn day(text: Str) -> Day {
  Day.of(time.Date.parse(text) else panic("not a date")) else panic("out of range")
}

pub fn days(text: Str) -> List<Day> { text.words().list().map(day) }

pub fn journey_of(dates: Str, stage: Stage) -> Journey { Journey { dates: days(dates), stage } }

pub fn sample_profile() -> Profile {
  Profile { origin: "Lagos", city: "Calgary", province: :alberta, household: :alone }
}

pub fn writing_of(date: Str, title: Str) -> Writing {
  Writing { date: day(date), topic: :everyday, title, body: "About {title}." }
}

pub fn after_applying(days: Int) -> Timing {
  Timing { days, side: :after, milestone: :application }
}

// It's due so many days after applying.
pub fn sample_deadline(task: Str, days: Int, province: Province? = none) -> Deadline {
  Deadline { task, timing: after_applying(days), province }
}

// Each is a task, its days, and what the form says if it refuses them.
pub fn at_the_limits() -> List<(Text, Text, Text?)> {
  (bad_task, bad_days) = ("Say what to do, in up to 120 characters.", "Enter from 0 to 365 days.")
  [
    (" ", "30", bad_task),
    ("é".repeat(121), "30", bad_task),
    ("Go", "366", bad_days),
    ("Go", "-1", bad_days),
    ("Go", "0", none),
    ("é".repeat(120), "365", none),
  ]
}
