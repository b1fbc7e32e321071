// What others wrote at the reader's present stage, and what's coming next.
import server/backend { Now, User }
import ../share/progress { Progress }
import ../share/stretch { Course }
import ./access
import ./cards { Card, cards_for, timeline_of }
import ./diary
import ./line_up { Placed }
import ./promises
import ./state { State }

pub data Reading { progress: Progress, present: List<Card>, coming: List<Card> }

const cards_in_each_list = 4

// Gives none if the reader has no dates. Both lists are in the timeline's order.
export query reading(user: User, db: State, now: Now) -> Reading? {
  claim succeeds and (result is none) == (access.diary_of(db, user.id) is none)
  claim succeeds
    and if result is some(sent) {
      promises.is_own_progress(db, user, now, sent.progress)
        and promises.are_true_cards(db, user, sent.progress.course, sent.present)
        and promises.are_true_cards(db, user, sent.progress.course, sent.coming)
    }

  // Each list has other people's entries from its own side of today, in order even across the two.
  claim succeeds
    and if result is some(sent) {
      (stage, today) = (sent.progress.journey.stage, sent.progress.today.day_number())
      (every card in sent.present {
        card.writer_id != user.id
          and card.position.stage == stage
          and card.your_date.day_number() <= today
      })
        and (every card in sent.coming {
          card.writer_id != user.id
            and Int(card.position.stage) >= Int(stage)
            and card.your_date.day_number() > today
        })
        and every earlier in sent.present {
          every later in sent.coming { promises.card_may_precede(earlier, later) }
        }
    }

  // An entry is only left out if four that are at least as near to today have filled its list.
  claim succeeds
    and if result is some(sent) {
      (stage, today) = (sent.progress.journey.stage, sent.progress.today.day_number())
      every placed: Placed {
        if promises.is_well_placed(db, user, sent.progress.course, placed)
            and placed.written.source.writer_id != user.id {
          (if placed.stage() == stage and placed.day <= today {
            is_shown_or_too_early(placed, sent.present)
          })
            and if Int(placed.stage()) >= Int(stage) and placed.day > today {
              is_shown_or_too_late(placed, sent.coming)
            }
        }
      }
    }

  progress = try diary.progress(user, db, now)
  (stage, today) = (progress.journey.stage, progress.today.day_number())

  var others = timeline_of(db, user, progress.course)
  others.retain(placed => placed.written.source.writer_id != user.id)
  present = others.filter(placed => placed.stage() == stage and placed.day <= today)
  coming = others.filter(placed => Int(placed.stage()) >= Int(stage) and placed.day > today)
  prove promises.is_part_of_timeline(db, user, progress.course, others)
  prove promises.is_part_of_timeline(db, user, progress.course, present)
  prove promises.is_part_of_timeline(db, user, progress.course, coming)
  sent = Reading {
    progress,
    present: last_cards(db, user, progress.course, present),
    coming: first_cards(db, user, progress.course, coming),
  }

  proof promises.earlier_cards_come_first(db, user, sent.progress.course, sent.present, sent.coming)
  sent
}

fn first_cards(db: State, user: User, reader: Course, part: [Placed]) -> List<Card> {
  proved require promises.is_part_of_timeline(db, user, reader, part)
  claim promises.are_true_cards(db, user, reader, result)
  claim every card in result {
    any placed in part { promises.shows(card, placed) }
  }

  claim every placed in part { is_shown_or_too_late(placed, result) }

  cards_for(db, user, reader, part[..min(part.size, cards_in_each_list)])
}

fn last_cards(db: State, user: User, reader: Course, part: [Placed]) -> List<Card> {
  proved require promises.is_part_of_timeline(db, user, reader, part)
  claim promises.are_true_cards(db, user, reader, result)
  claim every card in result {
    any placed in part { promises.shows(card, placed) }
  }

  claim every placed in part { is_shown_or_too_early(placed, result) }

  first = max(0, part.size - cards_in_each_list)
  cards = cards_for(db, user, reader, part[first..])
  prove every i in 0..first { is_shown_or_too_early(part[i], cards) }
  cards
}

spec fn is_shown_or_too_early(placed: Placed, cards: [Card]) -> Bool {
  opaque
  (any card in cards { promises.shows(card, placed) })
    or (cards.size == 4 and placed.day <= cards[0].your_date.day_number())
}

spec fn is_shown_or_too_late(placed: Placed, cards: [Card]) -> Bool {
  opaque
  (any card in cards { promises.shows(card, placed) })
    or (cards.size == 4 and placed.day >= cards[3].your_date.day_number())
}
