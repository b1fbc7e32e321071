// Values that several files' tests share. A scene starts on 2027-03-01.
import time
import ../share/journey { Day, Journey }
import ../share/milestones { Stage }
import ../share/profile { Profile }
import ../share/writing { Writing }

pub const every_month = "2026-08-01 2026-09-01 2026-10-01 2026-11-01 2026-12-01 2027-01-01"

pub fn day(text: Str) -> Day {
  Day.of(time.Date.parse(text) else panic("not a date")) else panic("out of range")
}

pub fn days(text: Str) -> List<Day> { text.words().list().map(day) }

pub fn journey_of(dates: Str, stage: Stage) -> Journey { Journey { dates: days(dates), stage } }

pub fn sample_profile() -> Profile {
  Profile { origin: "Lagos", city: "Calgary", province: :alberta, household: :alone }
}

pub fn writing_of(date: Str, title: Str) -> Writing {
  Writing { date: day(date), topic: :everyday, title, body: "About {title}." }
}
