// One entry from the reader's timeline, for a to-do or a suggestion to link to.
import calls
import server/backend { Now, User }
import ../share/progress { Progress }
import ./access
import ./cards { Card, cards_for, timeline_of }
import ./diary
import ./promises
import ./state { State }

pub data Opened { reader: Progress, card: Card }

// Gives none if the reader has no dates.
export query open(user: User, db: State, now: Now, id: Text) -> Opened? {
  claim if succeeds and result is some(sent) {
    promises.is_own_progress(db, user, now, sent.reader)
      and promises.is_true_card(db, user, sent.reader.course, sent.card)
      and sent.card.id == id
  }

  // One that's off the timeline is refused as if it didn't exist.
  claim if access.diary_of(db, user.id) is none {
    succeeds and result is none
  } else if access.may_read(db, user, id) {
    succeeds and result is not none
  } else {
    fails calls.CallError(refusal) and identical(refusal, access.no_longer_shared())
  }

  reader = try diary.progress(user, db, now)
  var timeline = timeline_of(db, user, reader.course)
  timeline.retain(placed => placed.written.source.id == id)
  card = cards_for(db, user, reader.course, timeline).first() else fail access.no_longer_shared()
  Opened { reader, card }
}
