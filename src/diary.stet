// A mover's own diary: where they're going, and their dates.
import calls { Edit, Seen }
import time
import server/backend { Now, User }
import server/private_rows { Private }
import ../share/journey { Day, Journey }
import ../share/milestones { Milestone, milestone_count, Stage }
import ../share/profile { Profile }
import ../share/progress { Progress }
import ../share/stretch { course_of }
import ./access
import ./clock
import ./promises
import ./state { Diary, State }

// A diary as its form has it. The dates may be out of order, so that a refusal can say which one.
pub data Details { profile: Profile, dates: List<Day>, stage: Stage }

// Gives none until they've started one.
export query mine(user: User, db: State) -> Details? { access.own_diary(db, user).map(details_of) }

export query progress(user: User, db: State, now: Now) -> Progress? {
  claim succeeds and (result is none) == (access.diary_of(db, user.id) is none)
  claim succeeds and if result is some(found) { promises.is_own_progress(db, user, now, found) }

  // Whatever their clock and their plans say, they're in the stage that they said they'd reached.
  claim succeeds and if result is some(found) { found.position().stage == found.journey.stage }

  diary = try access.own_diary(db, user)
  today = clock.today_for(db, user.id, now)

  // Someone who flies west can write an entry or reach a milestone, and then live the day before it
  // again. Their plans have to stay after that too, or they'd jump to a stage that's still ahead.
  written = access.latest_own_date(db, user) else today
  as_of = max(today, max(written, diary.journey.last_reached() else today))
  Progress { journey: diary.journey, course: course_of(diary.journey, as_of), today }
}

// Starts a diary, or changes it. A form that was opened before there was one can't replace it.
export mutation save(user: User, edit db: State, now: Now, change: Edit<Details?>) -> Details? {
  claim if succeeds {
    access.diary_of(db, user.id) is some(diary) and details_of(diary) == result
  }

  claim if succeeds { adds_no_future_milestone(old db, db, user, now) }

  details = change.over(mine(user, db)) else fail calls.invalid("Fill in your dates.")
  today = clock.today_for(db, user.id, now)
  journey = checked_journey(details.dates, details.stage, today, already_reached(db, user, now))
  db.diaries.put(user.id, Private(user.id, Diary { profile: details.profile, journey }))
  details
}

// Records that the next milestone has happened. Any later plan that it overtook moves up to its
// date.
export mutation reach(user: User, edit db: State, now: Now, seen: Seen<Journey>, date: Day) {
  claim if succeeds { access.diary_of(db, user.id)?.journey.last_reached() == date }
  claim if succeeds { has_no_future_milestone(db, user, now) }

  diary = access.own_diary(db, user) else fail calls.invalid("Add your dates first.")
  seen.check_unchanged(diary.journey)
  milestone = diary.journey.stage.next_milestone()
    else fail calls.invalid("You've already reached every milestone.")

  if date > clock.today_for(db, user.id, now) { fail calls.invalid(not_yet, field: "date") }
  if diary.journey.last_reached() is some(last) and date < last {
    fail calls.invalid(too_early(Milestone.all[Int(milestone) - 1]), field: "date")
  }

  journey = diary.journey.reaching(milestone, date)
  db.diaries.put(user.id, Private(user.id, Diary { ..diary, journey }))
}

// By the user's own clock, where `State.rules` goes by the furthest ahead that one can be.
spec fn has_no_future_milestone(db: State, user: User, now: Moment) -> Bool {
  journey = access.diary_of(db, user.id)?.journey else return false
  every i in 0..Int(journey.stage) { journey.dates[i] <= clock.today_for(db, user.id, now) }
}

// Any that's in the future was already saved as reached, on that date.
spec fn adds_no_future_milestone(before: State, db: State, user: User, now: Moment) -> Bool {
  journey = access.diary_of(db, user.id)?.journey else return false
  every i in 0..Int(journey.stage) {
    journey.dates[i] <= clock.today_for(db, user.id, now)
      or (access.diary_of(before, user.id) is some(was)
        and i < Int(was.journey.stage)
        and was.journey.dates[i] == journey.dates[i])
  }
}

// The dates of the milestones that the user has recorded. After a flight west, some may be ahead of
// their own today. Those can stay, as long as `State.rules` would still allow them.
fn already_reached(db: State, user: User, now: Moment) -> List<Day> {
  claim every date in result { date <= state.latest_today(now) }
  claim every i, date in result {
    access.diary_of(db, user.id) is some(was)
      and i < Int(was.journey.stage)
      and was.journey.dates[i] == date
  }

  journey = access.own_diary(db, user)?.journey else return []
  last = journey.last_reached() else return []
  if last <= state.latest_today(now) { journey.dates[..Int(journey.stage)] } else { [] }
}

const not_yet = "This is in the future, so it can't have happened."

fn too_early(previous: Milestone) -> Text { "This can't come before “{previous.title}”." }

fn details_of(diary: Diary) -> Details {
  Details { profile: diary.profile, dates: diary.journey.dates, stage: diary.journey.stage }
}

fn checked_journey(dates: [Day], stage: Stage, today: time.Date, reached: [Day]) -> Journey {
  claim succeeds
    == (dates.size == milestone_count
      and (every i in 1..dates.size { dates[i - 1] <= dates[i] })
      and every i in 0..Int(stage) { dates[i] <= today or reached.get(i) == dates[i] })
  claim if succeeds { result.dates == dates and result.stage == stage }

  if dates.size != milestone_count { fail calls.invalid("Give a date for each milestone.") }
  for i, date in dates {
    if i > 0 and date < dates[i - 1] {
      fail calls.invalid(too_early(Milestone.all[i - 1]), field: "dates[{i}]")
    }

    if i < Int(stage) and date > today and reached.get(i) != date {
      fail calls.invalid(not_yet, field: "dates[{i}]")
    }
  }

  Journey { dates, stage }
}
