// What others wrote at the reader's present stage, and what's coming next.
import server/backend { Now, User }
import ../share/progress { Progress }
import ./access
import ./cards { Card, cards_for, timeline_of }
import ./diary
import ./promises
import ./state { State }

pub data Reading { progress: Progress, present: List<Card>, coming: List<Card> }

const cards_in_each_list = 4

// Gives none if the reader has no dates. Both lists are in the timeline's order.
export query reading(user: User, db: State, now: Now) -> Reading? {
  claim succeeds and (result is none) == (access.diary_of(db, user.id) is none)
  claim succeeds
    and if result is some(sent) {
      promises.is_own_progress(db, user, now, sent.progress)
        and promises.are_true_cards(db, user, sent.progress.course, sent.present)
        and promises.are_true_cards(db, user, sent.progress.course, sent.coming)
    }

  progress = try diary.progress(user, db, now)
  (stage, today) = (progress.journey.stage, progress.today.day_number())

  var others = timeline_of(db, user, progress.course)
  others.retain(placed => placed.written.source.writer_id != user.id)
  present = others.filter(placed => placed.stage() == stage and placed.day <= today)
  coming = others.filter(placed => Int(placed.stage()) >= Int(stage) and placed.day > today)
  prove promises.is_part_of_timeline(db, user, progress.course, others)
  prove promises.is_part_of_timeline(db, user, progress.course, present)
  prove promises.is_part_of_timeline(db, user, progress.course, coming)
  (first, end) = (max(0, present.size - cards_in_each_list), min(coming.size, cards_in_each_list))
  proof promises.slice_is_part(db, user, progress.course, present, first, present.size)
  proof promises.slice_is_part(db, user, progress.course, coming, 0, end)

  Reading {
    progress,
    present: cards_for(db, user, progress.course, present[first..]),
    coming: cards_for(db, user, progress.course, coming[..end]),
  }
}
