// What others wrote at the reader's present stage, and what's coming next.
import server/backend { Now, User }
import ../share/progress { Progress }
import ./cards { Card, card, timeline_of }
import ./diary
import ./state { State }

pub data Reading { progress: Progress, present: List<Card>, coming: List<Card> }

const cards_in_each_list = 4

// Gives none if the reader has no dates. Both lists are in the timeline's order.
export query reading(user: User, db: State, now: Now) -> Reading? {
  progress = try diary.progress(user, db, now)
  (stage, today) = (progress.journey.stage, progress.today.day_number())

  var others = timeline_of(db, user, progress.course)
  others.retain(placed => placed.written.source.writer_id != user.id)
  present = others.filter(placed => placed.stage() == stage and placed.day <= today)
  coming = others.filter(placed => Int(placed.stage()) >= Int(stage) and placed.day > today)

  Reading {
    progress,
    present: present[max(0, present.size - cards_in_each_list)..].map(it => card(db, user, it)),
    coming: coming[..min(coming.size, cards_in_each_list)].map(it => card(db, user, it)),
  }
}
