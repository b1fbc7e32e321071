// The people whose entries a reader can see, and how long their moves have taken.
import calls
import server/backend { Now, User }
import ../share/milestones { Stage }
import ../share/profile { Profile }
import ../share/progress { Progress }
import ./access
import ./access { Readable }
import ./account
import ./cards { Card, cards_for, latest_dates, timeline_of, writers_progress }
import ./diary
import ./promises
import ./state { State }

pub data Mover { key id: Text, name: Text, profile: Profile, progress: Progress, entries: Int }

// How many days a stage took the movers who have finished it.
pub data Pace { key stage: Stage, movers: Int, shortest: Int, median: Int, longest: Int }

pub data Roster { others: List<Mover>, paces: List<Pace> }

// Those who accepted most recently come first, since their advice is freshest.
export query roster(user: User, db: State) -> Roster {
  entries = access.readable_entries(db, user).filter(found => found.writer_id != user.id)
  others = movers_of(db, entries).sorted_by(mover => -mover.progress.course.day_of(:offer))
  Roster { paces: Stage.all.filter_map(stage => pace_of(stage, others)), others }
}

pub data Story { mover: Mover, reader: Progress, cards: List<Card> }

// Gives none if the reader has no dates.
export query story(user: User, db: State, now: Now, id: Text) -> Story? {
  claim if succeeds and result is some(sent) {
    promises.is_own_progress(db, user, now, sent.reader)
      and promises.are_true_cards(db, user, sent.reader.course, sent.cards)
  }

  reader = try diary.progress(user, db, now)
  if id == user.id {
    fail calls.not_found("That's you. Your entries are in My diary.")
  }

  var theirs = timeline_of(db, user, reader.course)
  theirs.retain(placed => placed.written.source.writer_id == id)
  [mover] = movers_of(db, theirs.map(placed => placed.written.source))
    else fail calls.not_found("This mover isn't sharing any entries.")

  Story { mover, reader, cards: cards_for(db, user, reader.course, theirs) }
}

// The writers of these entries.
fn movers_of(db: State, entries: [Readable]) -> List<Mover> {
  latest = latest_dates(entries)
  var by_id = Map<Text, Mover>()
  for found in entries {
    id = found.writer_id
    if edit by_id.get(id) is some(mover) {
      mover.entries += 1
    } else {
      (name, progress) = (account.name_of(db, id), writers_progress(found, latest))
      by_id[id] = Mover { id, name, profile: found.diary.profile, progress, entries: 1 }
    }
  }

  by_id.values()
}

// A stage that's still going on, or only planned, says nothing about how long it really takes.
fn pace_of(stage: Stage, movers: [Mover]) -> Pace? {
  finished = movers.filter(mover => mover.progress.has_finished(stage))
  lengths = finished.filter_map(mover => mover.progress.course.length(stage)).sorted()
  (shortest, longest) = (try lengths.first(), try lengths.last())
  median = (lengths[(lengths.size - 1) / 2] + lengths[lengths.size / 2]) / 2
  Pace { stage, movers: lengths.size, shortest, median, longest }
}
