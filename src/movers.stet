// The people whose entries a reader can see, and how long their moves have taken.
import calls
import server/backend { Now, User }
import ../share/milestones { Stage }
import ../share/profile { Profile }
import ../share/progress { Progress }
import ../share/stretch { Course }
import ./access
import ./access { Readable }
import ./account
import ./cards { Card, cards_for, latest_dates, timeline_of, writers_progress }
import ./diary
import ./line_up { Placed }
import ./promises
import ./state { State }

pub data Mover { key id: Text, name: Text, profile: Profile, progress: Progress, entries: Int }

// How many days a stage took the movers who have finished it.
pub data Pace { key stage: Stage, movers: Int, shortest: Int, median: Int, longest: Int }

pub data Roster { others: List<Mover>, paces: List<Pace> }

// Those who accepted most recently come first, since their advice is freshest.
export query roster(user: User, db: State) -> Roster {
  // It lists, once each, just the other people who have an entry that the user may read.
  claim succeeds and every mover in result.others {
    mover.id != user.id and promises.is_writer_of(mover, access.all_readable(db, user))
  }

  claim succeeds and every found in access.all_readable(db, user) {
    found.writer_id == user.id or any mover in result.others { mover.id == found.writer_id }
  }

  claim succeeds and result.others.all_distinct(mover => mover.id)

  // Nobody else's dates go into the figures.
  claim succeeds and every pace in result.paces { is_pace_of(pace, result.others) }

  entries = access.readable_entries(db, user).filter(found => found.writer_id != user.id)
  others = movers_of(db, entries).sorted_by(mover => -mover.progress.course.day_of(:offer))
  prove every mover in others { promises.is_writer_of(mover, access.all_readable(db, user)) } by {
    promises.others_dont_matter(
      mover,
      access.all_readable(db, user),
      found => found.writer_id != user.id,
    )
  }

  Roster { paces: Stage.all.filter_map(stage => pace_of(stage, others)), others }
}

pub data Story { mover: Mover, reader: Progress, cards: List<Card> }

// Gives none if the reader has no dates.
export query story(user: User, db: State, now: Now, id: Text) -> Story? {
  claim if succeeds and result is some(sent) {
    promises.is_own_progress(db, user, now, sent.reader)
      and promises.are_true_cards(db, user, sent.reader.course, sent.cards)
      and sent.mover.id == id
      and promises.is_writer_of(sent.mover, access.all_readable(db, user))
  }

  // It has just this mover's entries, and all of those that the user may read.
  claim if succeeds and result is some(sent) {
    (every card in sent.cards { card.writer_id == id }) and sent.cards.size == sent.mover.entries
  }

  claim if succeeds and result is some(sent) {
    every entry_id: Text {
      if promises.date_if_by(db, user, id, entry_id) is not none {
        any card in sent.cards { card.id == entry_id }
      }
    }
  }

  // It's only refused for oneself, or for someone who has no such entry.
  claim if access.diary_of(db, user.id) is none {
    succeeds and result is none
  } else if id == user.id or access.all_readable(db, user).all(found => found.writer_id != id) {
    fails
  } else {
    succeeds and result is not none
  }

  reader = try diary.progress(user, db, now)
  if id == user.id {
    fail calls.not_found("That's you. Your entries are in My diary.")
  }

  theirs = timeline_by(db, user, reader.course, id)
  entries = theirs.map(placed => placed.written.source)
  movers = movers_of(db, entries)
  proof promises.only_one_writer(movers, entries, id, access.all_readable(db, user))
  [mover] = movers else fail calls.not_found("This mover isn't sharing any entries.")

  Story { mover, reader, cards: cards_for(db, user, reader.course, theirs) }
}

// One writer's part of the reader's timeline.
fn timeline_by(db: State, user: User, reader: Course, writer_id: Str) -> List<Placed> {
  claim promises.is_part_of_timeline(db, user, reader, result)
  claim every placed in result { placed.written.source.writer_id == writer_id }
  claim every id: Text {
    if promises.date_if_by(db, user, writer_id, id) is not none {
      any placed in result { placed.written.source.id == id }
    }
  }

  claim is_permutation(
    result.map(placed => placed.written.source),
    access.all_readable(db, user).filter(found => found.writer_id == writer_id),
  )

  var timeline = timeline_of(db, user, reader)
  timeline.retain(placed => placed.written.source.writer_id == writer_id)
  timeline
}

// The writers of these entries.
fn movers_of(db: State, entries: [Readable]) -> List<Mover> {
  claim promises.are_writers_of(result, entries)

  latest = latest_dates(entries)
  var by_id = Map<Text, Mover>()
  for done, found in entries {
    invariant every id, mover in by_id {
      mover.id == id
        and promises.describes_writer(mover, entries)
        and mover.entries == entries[..done].count(it => it.writer_id == id)
    }

    invariant every earlier in entries[..done] { by_id.has(earlier.writer_id) }

    id = found.writer_id
    if edit by_id.get(id) is some(mover) {
      mover.entries += 1
    } else {
      (name, progress) = (account.name_of(db, id), writers_progress(found, latest))
      by_id[id] = Mover { id, name, profile: found.diary.profile, progress, entries: 1 }
    }
  }

  by_id.values()
}

// The figures are those of the movers who have finished the stage.
spec fn is_pace_of(pace: Pace, movers: [Mover]) -> Bool {
  opaque
  lengths = movers
    .filter(mover => Int(mover.progress.journey.stage) > Int(pace.stage))
    .filter_map(mover => mover.progress.course.length(pace.stage))
  pace.movers == lengths.size
    and lengths.has(pace.shortest)
    and lengths.has(pace.longest)
    and pace.shortest <= pace.median <= pace.longest
    and every length in lengths { pace.shortest <= length <= pace.longest }
}

// A stage that's still going on, or only planned, says nothing about how long it really takes.
fn pace_of(stage: Stage, movers: [Mover]) -> Pace? {
  claim if result is some(pace) { is_pace_of(pace, movers) }

  finished = movers.filter(mover => mover.progress.has_finished(stage))
  lengths = finished.filter_map(mover => mover.progress.course.length(stage)).sorted()
  (shortest, longest) = (try lengths.first(), try lengths.last())
  median = (lengths[(lengths.size - 1) / 2] + lengths[lengths.size / 2]) / 2
  Pace { stage, movers: lengths.size, shortest, median, longest }
}
