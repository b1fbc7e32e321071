// One person's dates for the milestones.
import time
import ./milestones { milestone_count, Stage }

pub type Day = time.Date where 2000 <= it.year <= 2099, "Enter a date from 2000 to 2099."

// `dates` has one for each milestone. Those before `stage` have happened, and the rest are plans.
pub data Journey { dates: List<Day>, stage: Stage }
  where dates.size == milestone_count and are_in_order(dates), "Put the milestones in order."

pub fn are_in_order(dates: [Day]) -> Bool {
  dates.size == milestone_count
    and dates[0] <= dates[1] <= dates[2] <= dates[3] <= dates[4] <= dates[5]
}

// The date of the latest milestone that has happened.
pub fn Journey.last_reached(self) -> Day? { @dates[..Int(@stage)].last() }
