// A mover's own diary: where they're going, and their dates.
import calls { Edit, Seen }
import time
import server/backend { Now, User }
import server/private_rows { Private }
import ../share/journey { Day, Journey }
import ../share/milestones { Milestone, milestone_count, Stage }
import ../share/profile { Profile }
import ../share/progress { Progress }
import ../share/stretch { course_of }
import ./access
import ./clock
import ./promises
import ./state { Diary, State }

// A diary as its form has it. The dates may be out of order, so that a refusal can say which one.
pub data Details { profile: Profile, dates: List<Day>, stage: Stage }

// Gives none until they've started one.
export query mine(user: User, db: State) -> Details? { access.own_diary(db, user).map(details_of) }

export query progress(user: User, db: State, now: Now) -> Progress? {
  claim succeeds and (result is none) == (access.diary_of(db, user.id) is none)
  claim succeeds and if result is some(found) { promises.is_own_progress(db, user, now, found) }

  // Whatever their clock and their plans say, they're in the stage that they said they'd reached.
  claim succeeds and if result is some(found) { found.position().stage == found.journey.stage }

  diary = try access.own_diary(db, user)
  today = clock.today_for(db, user.id, now)

  // Someone who flies west can write an entry and then live the day before it again. Their plans
  // have to stay after that entry too, or it would jump to a stage that they haven't reached.
  as_of = max(today, access.latest_own_date(db, user) else today)
  Progress { journey: diary.journey, course: course_of(diary.journey, as_of), today }
}

// Starts a diary, or changes it. A form that was opened before there was one can't replace it.
export mutation save(user: User, edit db: State, now: Now, change: Edit<Details?>) -> Details? {
  claim if succeeds {
    access.diary_of(db, user.id) is some(diary) and details_of(diary) == result
  }

  claim if succeeds { has_no_future_milestone(db, user, now) }

  details = change.over(mine(user, db)) else fail calls.invalid("Fill in your dates.")
  journey = checked_journey(details.dates, details.stage, clock.today_for(db, user.id, now))
  db.diaries.put(user.id, Private(user.id, Diary { profile: details.profile, journey }))
  details
}

// Records that the next milestone has happened. Any later plan that it overtook moves up to its
// date.
export mutation reach(user: User, edit db: State, now: Now, seen: Seen<Journey>, date: Day) {
  claim if succeeds { access.diary_of(db, user.id)?.journey.last_reached() == date }
  claim if succeeds { has_no_future_milestone(db, user, now) }

  diary = access.own_diary(db, user) else fail calls.invalid("Add your dates first.")
  seen.check_unchanged(diary.journey)
  milestone = diary.journey.stage.next_milestone()
    else fail calls.invalid("You've already reached every milestone.")

  if date > clock.today_for(db, user.id, now) { fail calls.invalid(not_yet, field: "date") }
  if diary.journey.last_reached() is some(last) and date < last {
    fail calls.invalid(too_early(Milestone.all[Int(milestone) - 1]), field: "date")
  }

  journey = diary.journey.reaching(milestone, date)
  db.diaries.put(user.id, Private(user.id, Diary { ..diary, journey }))
}

// By the user's own clock, where `State.rules` goes by the furthest ahead that one can be.
spec fn has_no_future_milestone(db: State, user: User, now: Moment) -> Bool {
  journey = access.diary_of(db, user.id)?.journey else return false
  every i in 0..Int(journey.stage) { journey.dates[i] <= clock.today_for(db, user.id, now) }
}

const not_yet = "This is in the future, so it can't have happened."

fn too_early(previous: Milestone) -> Text { "This can't come before “{previous.title}”." }

fn details_of(diary: Diary) -> Details {
  Details { profile: diary.profile, dates: diary.journey.dates, stage: diary.journey.stage }
}

fn checked_journey(dates: [Day], stage: Stage, today: time.Date) -> Journey {
  claim succeeds
    == (dates.size == milestone_count
      and (every i in 1..dates.size { dates[i - 1] <= dates[i] })
      and every i in 0..Int(stage) { dates[i] <= today })
  claim if succeeds { result.dates == dates and result.stage == stage }

  if dates.size != milestone_count { fail calls.invalid("Give a date for each milestone.") }
  for i, date in dates {
    if i > 0 and date < dates[i - 1] {
      fail calls.invalid(too_early(Milestone.all[i - 1]), field: "dates[{i}]")
    }

    if i < Int(stage) and date > today { fail calls.invalid(not_yet, field: "dates[{i}]") }
  }

  Journey { dates, stage }
}
