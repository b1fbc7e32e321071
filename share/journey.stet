// One person's dates for the milestones.
import time
import ./milestones { Milestone, milestone_count, Stage }

pub type Day = time.Date where 2000 <= it.year <= 2099, "Enter a date from 2000 to 2099."

// `dates` has one for each milestone. Those before `stage` have happened, and the rest are plans.
pub data Journey { dates: List<Day>, stage: Stage }
  where dates.size == milestone_count and are_in_order(dates), "Put the milestones in order."

pub fn are_in_order(dates: [Day]) -> Bool {
  dates.size == milestone_count
    and dates[0] <= dates[1] <= dates[2] <= dates[3] <= dates[4] <= dates[5]
}

pub fn Journey.date_of(self, milestone: Milestone) -> Day { @dates[Int(milestone)] }

// The date of the latest milestone that has happened.
pub fn Journey.last_reached(self) -> Day? {
  claim every i in 0..Int(@stage) { result is some(last) and @dates[i] <= last }

  @dates[..Int(@stage)].last()
}

pub fn Journey.reaching(self, milestone: Milestone, date: Day) -> Journey {
  require @stage.next_milestone() == milestone
  require (@last_reached() else date) <= date
  claim Int(result.stage) == Int(@stage) + 1 and result.last_reached() == date

  // Earlier milestones stay as they were, and a later plan only moves if this one overtook it.
  claim every i in 0..Int(milestone) { result.dates[i] == @dates[i] }
  claim every i in Int(milestone) + 1..milestone_count { result.dates[i] == max(@dates[i], date) }

  var dates = copy @dates
  dates[Int(milestone)] = date
  for edit planned in dates[Int(milestone)..] { planned = max(planned, date) }
  Journey { dates, stage: milestone.stage_after() }
}

const usual_days_from_arrival = [-150, -120, -45, 0, 30, 120]

// A first guess at the dates, for someone to correct.
pub fn usual_dates(arrival: time.Date) -> List<Day> {
  usual_days_from_arrival.map(days => nearest_day(arrival.day_number() + days))
}

fn nearest_day(number: Int) -> Day {
  first = time.Date { year: 2000, month: 1, day: 1 }
  last = time.Date { year: 2099, month: 12, day: 31 }
  Day(time.Date.from_day_number(number.clamp(first.day_number(), last.day_number())))
}

expect "{usual_dates(time.Date { year: 2000, month: 1, day: 2 })[0]}" == "2000-01-01"
