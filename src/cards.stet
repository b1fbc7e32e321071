// A reader's timeline, and how each entry on it is sent to them.
import time
import server/backend { User }
import ../share/profile { Profile }
import ../share/stretch { Course, Position }
import ../share/writing { Writing }
import ./access
import ./access { Readable }
import ./account
import ./diary
import ./line_up { line_up, Placed, Written }
import ./state { State }

// Every screen that shows other people's entries to a mover gets them from here.
pub fn timeline_of(db: State, user: User, now: Moment, reader: Course) -> List<Placed> {
  claim every placed in result { access.is_on_timeline(db, user, placed.written.source) }

  claim every j in 0..result.size {
    every i in 0..j {
      (first, second) = (result[i].written, result[j].written)
      if first.source.writer_id == second.source.writer_id { first.day() <= second.day() }
    }
  }

  line_up(access.readable_entries(db, user).map(source => with_course(db, source, now)), reader)
}

fn with_course(db: State, source: Readable, now: Moment) -> Written {
  Written { source, course: diary.progress_of(db, source.writer_id, source.diary, now).course }
}

pub data Card {
  key id: Text,
  writing: Writing,
  writer_id: Text,
  writer: Text,
  profile: Profile,
  position: Position,  // in the writer's move
  your_date: time.Date,
  is_own: Bool,
  is_shared: Bool,
  is_outdated: Bool,
  thanks: Int,
  is_thanked: Bool,   // by this reader
  is_reported: Bool,  // by this reader
}

pub fn card(db: State, user: User, placed: Placed) -> Card {
  Written { source, course } = placed.written
  Card {
    id: source.id,
    writing: source.entry.writing,
    writer_id: source.writer_id,
    writer: account.name_of(db, source.writer_id),
    profile: source.diary.profile,
    position: course.position_of(placed.written.day()),
    your_date: time.Date.from_day_number(placed.day),
    is_own: source.writer_id == user.id,
    is_shared: source.entry.is_shared,
    is_outdated: db.marks.has(source.id),
    thanks: db.thanks.count_under(source.id),
    is_thanked: db.thanks.has((source.id, user.id)),
    is_reported: db.reports.has((source.id, user.id)),
  }
}
