// The people whose entries a reader can see, and how long their moves have taken.
import calls
import server/backend { Now, User }
import ../share/milestones { Stage }
import ../share/profile { Profile }
import ../share/progress { Progress }
import ./access
import ./account
import ./cards { Card, card, timeline_of }
import ./diary
import ./state { Diary, State }

pub data Mover { key id: Text, name: Text, profile: Profile, progress: Progress, entries: Int }

// How many days a stage took the movers who have finished it.
pub data Pace { key stage: Stage, movers: Int, shortest: Int, median: Int, longest: Int }

pub data Roster { others: List<Mover>, paces: List<Pace> }

// Those who accepted most recently come first, since their advice is freshest.
export query roster(user: User, db: State, now: Now) -> Roster {
  var by_id = Map<Text, Mover>()
  for found in access.readable_entries(db, user) {
    if found.writer_id == user.id { continue }
    if not by_id.has(found.writer_id) {
      by_id[found.writer_id] = mover_of(db, found.writer_id, found.diary, now)
    }

    if edit by_id.get(found.writer_id) is some(mover) { mover.entries += 1 }
  }

  others = by_id.values().sorted_by(mover => -mover.progress.course.day_of(:offer))
  Roster { paces: Stage.all.filter_map(stage => pace_of(stage, others)), others }
}

pub data Story { mover: Mover, reader: Progress, cards: List<Card> }

// Gives none if the reader has no dates.
export query story(user: User, db: State, now: Now, id: Text) -> Story? {
  reader = try diary.progress(user, db, now)
  var theirs = timeline_of(db, user, now, reader.course)
  theirs.retain(placed => placed.written.source.writer_id == id)
  first = theirs.first() else fail calls.not_found("This mover isn't sharing any entries.")
  Story {
    mover: Mover { ..mover_of(db, id, first.written.source.diary, now), entries: theirs.size },
    reader,
    cards: theirs.map(placed => card(db, user, placed)),
  }
}

fn mover_of(db: State, id: Str, saved: Diary, now: Moment) -> Mover {
  Mover {
    id,
    name: account.name_of(db, id),
    profile: saved.profile,
    progress: diary.progress_of(db, id, saved, now),
    entries: 0,
  }
}

// A stage that's still going on, or only planned, says nothing about how long it really takes.
fn pace_of(stage: Stage, movers: [Mover]) -> Pace? {
  finished = movers.filter(mover => mover.progress.has_finished(stage))
  lengths = finished.filter_map(mover => mover.progress.course.length(stage)).sorted()
  (shortest, longest) = (try lengths.first(), try lengths.last())
  median = (lengths[(lengths.size - 1) / 2] + lengths[lengths.size / 2]) / 2
  Pace { stage, movers: lengths.size, shortest, median, longest }
}
