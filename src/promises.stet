// The words that the claims about timelines use. They're written from NOTES.md, in terms of what's
// saved. None of this runs, so keep it apart from the code that it judges.
part lemmas

import time
import server/backend { User }
import ../share/journey { Day, Journey }
import ../share/milestones { milestone_count }
import ../share/progress { Progress }
import ../share/stretch { Course, course_on, stretch, stretch_keeps_order }
import ./access { diary_of, is_on_timeline, may_read, Readable, saved, saved_ids }
import ./cards { Card }
import ./clock
import ./line_up { keeps_order, Placed }
import ./movers { Mover }
import ./state { State }

// ## Where an entry lands

// The date of this entry, if it's that writer's and the user may read it.
pub spec fn date_if_by(db: State, user: User, writer_id: Str, id: Str) -> Day? {
  found = try saved(db, id)
  if may_read(db, user, id) and found.writer_id == writer_id {
    found.entry.writing.date
  } else {
    none
  }
}

// The date of the writer's latest entry that the user may read.
pub spec fn last_written(db: State, user: User, writer_id: Str) -> Day? {
  opaque

  claim every id: Text {
    if date_if_by(db, user, writer_id, id) is some(date) { result is some(last) and date <= last }
  }

  claim if result is not none {
    any id: Text { date_if_by(db, user, writer_id, id) == result }
  }

  latest_of(saved_ids(db).filter_map(id => date_if_by(db, user, writer_id, id)))
}

spec fn latest_of(dates: [Day]) -> Day? {
  claim every date in dates { result is some(latest) and date <= latest }
  claim if result is some(latest) { dates.has(latest) }

  last = try dates.last()
  if latest_of(dates[..dates.size - 1]) is some(other) and other > last { other } else { last }
}

// The milestones that an entry is stretched from. Someone else's are their saved dates, as those
// stood when they last wrote.
pub spec fn writers_course(db: State, user: User, reader: Course, found: Readable) -> Course {
  if found.writer_id == user.id { return reader }
  course_on(
    found.diary.journey,
    last_written(db, user, found.writer_id) else found.entry.writing.date,
  )
}

// The user may read the entry, and it's on their day that matches the writer's.
pub spec fn is_well_placed(db: State, user: User, reader: Course, placed: Placed) -> Bool {
  opaque
  (source, course) = (placed.written.source, placed.written.course)
  is_on_timeline(db, user, source)
    and identical(course, writers_course(db, user, reader, source))
    and placed.day == stretch(source.entry.writing.date.day_number(), course, reader)
}

// ## Order

// Whether `first` may come before `second`. A timeline runs forward, and one writer's entries go by
// date, and then by id, which is the order that they were added. So none can come twice.
pub spec fn may_precede(first: Placed, second: Placed) -> Bool {
  opaque
  (a, b) = (first.written.source, second.written.source)
  first.day <= second.day
    and if a.writer_id == b.writer_id {
      (a.entry.writing.date, a.id) < (b.entry.writing.date, b.id)
    }
}

pub spec fn is_in_order(timeline: [Placed]) -> Bool {
  every j in 0..timeline.size {
    every i in 0..j { may_precede(timeline[i], timeline[j]) }
  }
}

// What any part of a reader's timeline promises.
pub spec fn is_part_of_timeline(db: State, user: User, reader: Course, part: [Placed]) -> Bool {
  opaque
  is_in_order(part) and every placed in part { is_well_placed(db, user, reader, placed) }
}

// ## What a reader is sent

// These are the user's own saved dates, as they stand today, or at their latest entry or
// milestone if that's later.
pub spec fn is_own_progress(db: State, user: User, now: Moment, progress: Progress) -> Bool {
  today = clock.today_for(db, user.id, now)
  diary = diary_of(db, user.id) else return false
  written = last_written(db, user, user.id) else today
  as_of = max(today, max(written, diary.journey.last_reached() else today))
  identical(progress.journey, diary.journey)
    and identical(progress.course, course_on(diary.journey, as_of))
    and progress.today == today
}

// The card is of an entry that the user may read, as it's saved, and on their day that matches the
// writer's. It only tells them of a report that they made.
pub spec fn is_true_card(db: State, user: User, reader: Course, card: Card) -> Bool {
  opaque
  found = saved(db, card.id) else return false
  (course, day) = (writers_course(db, user, reader, found), found.entry.writing.date.day_number())
  may_read(db, user, card.id)
    and (card.writer_id, card.profile) == (found.writer_id, found.diary.profile)
    and (card.writing, card.is_shared) == (found.entry.writing, found.entry.is_shared)
    and card.is_own == (found.writer_id == user.id)
    and card.is_outdated == (db.marks.row(card.id) is not none)
    and card.is_reported == (db.reports.row((card.id, user.id)) is not none)
    and card.position == course.position_of(day)
    and card.your_date.day_number() == stretch(day, course, reader)
}

pub spec fn card_may_precede(first: Card, second: Card) -> Bool {
  opaque
  first.your_date.day_number() <= second.your_date.day_number()
    and if first.writer_id == second.writer_id {
      (first.writing.date, first.id) < (second.writing.date, second.id)
    }
}

// What every list of cards promises.
pub spec fn are_true_cards(db: State, user: User, reader: Course, cards: [Card]) -> Bool {
  opaque
  every j in 0..cards.size {
    is_true_card(db, user, reader, cards[j])
      and every i in 0..j { card_may_precede(cards[i], cards[j]) }
  }
}

// Everyone who wrote one of these entries is listed once, and nobody else is.
pub spec fn are_writers_of(movers: [Mover], entries: [Readable]) -> Bool {
  movers.all_distinct(mover => mover.id)
    and (every mover in movers { is_writer_of(mover, entries) })
    and every found in entries {
      any mover in movers { mover.id == found.writer_id }
    }
}

// The mover wrote some of these entries, and their figures come from those alone.
pub spec fn is_writer_of(mover: Mover, entries: [Readable]) -> Bool {
  describes_writer(mover, entries)
    and mover.entries == entries.count(found => found.writer_id == mover.id)
}

// It has their saved profile, and their dates as those stood at the latest of these entries.
pub spec fn describes_writer(mover: Mover, entries: [Readable]) -> Bool {
  as_of = mover.progress.today
  (every found in entries {
    found.writer_id != mover.id or found.entry.writing.date <= as_of
  })
    and (any found in entries {
      found.writer_id == mover.id and found.entry.writing.date == as_of
    })
    and any found in entries {
      found.writer_id == mover.id
        and found.diary.profile == mover.profile
        and identical(mover.progress.journey, found.diary.journey)
        and identical(mover.progress.course, course_on(found.diary.journey, as_of))
    }
}

// The card shows this place on the timeline.
pub spec fn shows(card: Card, placed: Placed) -> Bool {
  source = placed.written.source
  (card.id, card.writer_id, card.writing) == (source.id, source.writer_id, source.entry.writing)
    and card.your_date.day_number() == placed.day
    and card.position.stage == placed.stage()
}

// ## The harm that mustn't happen

// Nobody is told that an entry came before a milestone if it came after it, or the other way round.
// That depends only on what its writer has really done, and not on the reader, a plan or a clock.
pub proof fn no_entry_crosses_a_milestone(
  db: State,
  user: User,
  now: Moment,
  reader: Progress,
  card: Card,
  journey: Journey,
) {
  require is_own_progress(db, user, now, reader), is_true_card(db, user, reader.course, card)
  require diary_of(db, card.writer_id) is some(diary) and identical(diary.journey, journey)
  claim every i in 0..milestone_count {
    (landed, yours) = (card.your_date.day_number(), reader.course.days[i])
    if i < Int(journey.stage) and journey.dates[i] <= card.writing.date {
      i < Int(card.position.stage) and landed >= yours
    } else {
      i >= Int(card.position.stage) and landed <= yours
    }
  }

  // A reader's own entry is on the date that they gave it.
  claim if card.is_own { card.your_date == card.writing.date }

  prove date_if_by(db, user, card.writer_id, card.id) == some(card.writing.date)

  if saved(db, card.id) is some(found) and last_written(db, user, card.writer_id) is some(latest) {
    reached = journey.last_reached() else reader.today
    as_of = if card.is_own { max(reader.today, max(latest, reached)) } else { latest }
    prove identical(writers_course(db, user, reader.course, found), course_on(journey, as_of))
    plans_stay_ahead(journey, card.writing.date, as_of)
  }
}
