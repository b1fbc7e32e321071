// One entry from the reader's timeline, for a to-do or a suggestion to link to.
import server/backend { Now, User }
import ../share/progress { Progress }
import ./access
import ./cards { Card, cards_for, timeline_of }
import ./diary
import ./state { State }

pub data Opened { reader: Progress, card: Card }

// Gives none if the reader has no dates.
export query open(user: User, db: State, now: Now, id: Text) -> Opened? {
  reader = try diary.progress(user, db, now)
  var timeline = timeline_of(db, user, reader.course)
  timeline.retain(placed => placed.written.source.id == id)
  card = cards_for(db, user, reader.course, timeline).first() else fail access.no_longer_shared()
  Opened { reader, card }
}
