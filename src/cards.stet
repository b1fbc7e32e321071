// A reader's timeline, and how each entry on it is sent to them.
import time
import server/backend { User }
import ../share/profile { Profile }
import ../share/progress { Progress }
import ../share/stretch { Course, Position }
import ../share/writing { Writing }
import ./access
import ./access { Readable }
import ./account
import ./line_up { line_up, Placed, Written }
import ./promises
import ./state { State }

// Every screen that shows other people's entries to a mover gets them from here.
pub fn timeline_of(db: State, user: User, reader: Course) -> List<Placed> {
  // It has every entry that the user may read and no other, in order, and each on the right day.
  claim promises.is_part_of_timeline(db, user, reader, result)
  claim every id: Text {
    if access.may_read(db, user, id) {
      any placed in result { placed.written.source.id == id }
    }
  }

  claim every placed: Placed {
    if promises.is_well_placed(db, user, reader, placed) {
      any other in result { identical(other, placed) }
    }
  }

  claim is_permutation(result.map(placed => placed.written.source), access.all_readable(db, user))

  timeline = line_up(with_courses(db, user, reader), reader)
  prove every placed in timeline { promises.is_well_placed(db, user, reader, placed) }
  prove every j in 0..timeline.size {
    every i in 0..j { promises.may_precede(timeline[i], timeline[j]) }
  } by {
    promises.one_writer_has_one_course(db, user, reader, timeline[i], timeline[j])
  }

  timeline
}

// The entries that the user may read, each with the milestones to stretch it from.
fn with_courses(db: State, user: User, reader: Course) -> List<Written> {
  claim every written in result {
    access.is_on_timeline(db, user, written.source)
      and identical(written.course, promises.writers_course(db, user, reader, written.source))
  }

  claim every id: Text {
    if access.may_read(db, user, id) {
      any written in result { written.source.id == id }
    }
  }

  claim result.all_distinct(written => written.source.id)
  claim identical(result.map(written => written.source), access.all_readable(db, user))

  entries = access.readable_entries(db, user)
  latest = latest_dates(entries)
  prove every found in entries {
    latest.get(found.writer_id) == promises.last_written(db, user, found.writer_id)
  }

  entries.map(source => Written {
    source,
    course: if source.writer_id == user.id {
      copy reader
    } else {
      writers_progress(source, latest).course
    },
  })
}

// The date of each writer's latest entry, by their id.
pub fn latest_dates(entries: [Readable]) -> Map<Text, time.Date> {
  claim every found in entries {
    result.get(found.writer_id) is some(date) and found.entry.writing.date <= date
  }

  claim every writer_id, date in result {
    any found in entries {
      found.writer_id == writer_id and found.entry.writing.date == date
    }
  }

  var latest = Map<Text, time.Date>()
  for found in entries {
    date = found.entry.writing.date
    latest[found.writer_id] = max(date, latest.get(found.writer_id) else date)
  }

  latest
}

// Another person's move is taken as it stood when they last wrote. If it went by today, a diary
// that was left with a milestone unticked would have that stage grow for ever.
pub fn writers_progress(source: Readable, latest: Map<Text, time.Date>) -> Progress {
  Progress(source.diary.journey, latest.get(source.writer_id) else panic("every writer has a date"))
}

pub data Card {
  key id: Text,
  writing: Writing,
  writer_id: Text,
  writer: Text,
  profile: Profile,
  position: Position,  // in the writer's move
  your_date: time.Date,
  is_own: Bool,
  is_shared: Bool,
  is_outdated: Bool,
  thanks: Int,
  is_thanked: Bool,   // by this reader
  is_reported: Bool,  // by this reader
}

// Every screen gets its cards from here, so each has to prove that it has kept the timeline's
// order, and added nothing to it.
pub fn cards_for(db: State, user: User, reader: Course, part: [Placed]) -> List<Card> {
  proved require promises.is_part_of_timeline(db, user, reader, part)
  claim result.size == part.size and every i in 0..part.size { promises.shows(result[i], part[i]) }
  claim every placed in part {
    any card in result { promises.shows(card, placed) }
  }

  claim promises.are_true_cards(db, user, reader, result)

  cards = part.map(placed => card(db, user, reader, placed))
  prove every j in 0..cards.size {
    every i in 0..j { promises.card_may_precede(cards[i], cards[j]) }
  } by {
    promises.cards_keep_order(cards[i], cards[j], part[i], part[j])
  }

  cards
}

// Only the claim reads `_reader`, to say whose timeline the card is true of.
fn card(db: State, user: User, _reader: Course, placed: Placed) -> Card {
  claim promises.shows(result, placed)
  claim if promises.is_well_placed(db, user, _reader, placed) {
    promises.is_true_card(db, user, _reader, result)
  }

  Written { source, course } = placed.written
  Card {
    id: source.id,
    writing: source.entry.writing,
    writer_id: source.writer_id,
    writer: account.name_of(db, source.writer_id),
    profile: source.diary.profile,
    position: course.position_of(placed.written.day()),
    your_date: time.Date.from_day_number(placed.day),
    is_own: source.writer_id == user.id,
    is_shared: source.entry.is_shared,
    is_outdated: db.marks.has(source.id),
    thanks: db.thanks.count_under(source.id),
    is_thanked: db.thanks.has((source.id, user.id)),
    is_reported: db.reports.has((source.id, user.id)),
  }
}
