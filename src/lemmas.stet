// Steps in the proofs about timelines. You can skip these: promises.stet says what the claims mean.
part of promises

// All of a writer's entries are stretched from the same milestones, so `line_up` keeps their order.
pub proof fn one_writer_has_one_course(
  db: State,
  user: User,
  reader: Course,
  first: Placed,
  second: Placed,
) {
  require is_well_placed(db, user, reader, first), is_well_placed(db, user, reader, second)
  require first.written.source.id != second.written.source.id
  require first.day <= second.day, keeps_order(first.written, second.written)
  claim may_precede(first, second)

  (a, b) = (first.written.source, second.written.source)
  prove if a.writer_id == b.writer_id { identical(first.written.course, second.written.course) }
}

pub proof fn cards_keep_order(first: Card, second: Card, earlier: Placed, later: Placed) {
  require shows(first, earlier), shows(second, later), may_precede(earlier, later)
  claim card_may_precede(first, second)
}

// If one of a writer's entries lands on an earlier day than another, it was written earlier.
pub proof fn earlier_cards_come_first(
  db: State,
  user: User,
  reader: Course,
  earlier: [Card],
  later: [Card],
) {
  require are_true_cards(db, user, reader, earlier), are_true_cards(db, user, reader, later)
  claim every first in earlier {
    every second in later {
      if first.your_date.day_number() < second.your_date.day_number() {
        card_may_precede(first, second)
      }
    }
  } by {
    earlier_card_comes_first(db, user, reader, first, second)
  }
}

proof fn earlier_card_comes_first(
  db: State,
  user: User,
  reader: Course,
  first: Card,
  second: Card,
) {
  require is_true_card(db, user, reader, first), is_true_card(db, user, reader, second)
  claim if first.your_date.day_number() < second.your_date.day_number() {
    card_may_precede(first, second)
  }

  if saved(db, first.id) is some(found) {
    stretch_keeps_order(
      second.writing.date.day_number(),
      first.writing.date.day_number(),
      writers_course(db, user, reader, found),
      reader,
    )
    time.epoch_day_is_monotonic(first.writing.date, second.writing.date)
  }
}

pub proof fn others_dont_matter(mover: Mover, entries: [Readable], keep: fn(Readable) -> Bool) {
  require is_writer_of(mover, entries.filter(keep))
  require every found in entries { found.writer_id != mover.id or keep(found) }
  claim is_writer_of(mover, entries)
}

proof fn order_doesnt_matter(mover: Mover, entries: [Readable], reordered: [Readable]) {
  require is_writer_of(mover, entries), is_permutation(entries, reordered)
  claim is_writer_of(mover, reordered)
}

pub proof fn only_one_writer(movers: [Mover], entries: [Readable], id: Str, all: [Readable]) {
  require are_writers_of(movers, entries)
  require is_permutation(entries, all.filter(found => found.writer_id == id))
  claim movers.size == if all.any(found => found.writer_id == id) { 1 } else { 0 }
  claim every mover in movers {
    mover.id == id and mover.entries == entries.size and is_writer_of(mover, all)
  }

  prove every mover in movers { mover.id == id }
  prove if movers.size > 1 { movers[0].id == movers[1].id }

  if movers.size > 0 {
    order_doesnt_matter(movers[0], entries, all.filter(found => found.writer_id == id))
    others_dont_matter(movers[0], all, found => found.writer_id == id)
  }
}

// Up to the day that a course is taken on, only the milestones that have happened are behind you.
proof fn plans_stay_ahead(journey: Journey, date: Day, as_of: time.Date) {
  require date <= as_of
  claim every i in 0..milestone_count {
    (course_on(journey, as_of).days[i] <= date.day_number())
      == (i < Int(journey.stage) and journey.dates[i] <= date)
  }
}
