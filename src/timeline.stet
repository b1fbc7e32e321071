// Everyone's entries on the reader's own dates, a stage at a time.
import server/backend { Now, User }
import ../share/milestones { Stage }
import ../share/profile { Profile }
import ../share/progress { Progress }
import ../share/stretch { Course }
import ../share/writing { Topic }
import ./access
import ./access { Readable }
import ./cards { Card, cards_for, timeline_of }
import ./diary
import ./line_up { Placed }
import ./promises
import ./search
import ./state { State }

pub data Filter {
  search: Text = "",
  topic: Topic? = none,
  only_my_province: Bool = false,
  only_thanked: Bool = false,
}

pub data StagePage {
  progress: Progress,
  stage: Stage,
  counts: List<Int>,  // how many entries in each stage pass the filter
  cards: List<Card>,
  cards_before_today: Int?,  // where today's marker goes, if it's on this page
  page: Size,
  page_count: Size,
}

const page_size = 25

// With no stage or page, this gives the one that has today. It gives none if they have no dates.
export query stage_page(
  user: User,
  db: State,
  now: Now,
  stage: Stage?,
  filter: Filter,
  page: Int?,
) -> StagePage? {
  claim succeeds and (result is none) == (access.diary_of(db, user.id) is none)
  claim succeeds
    and if result is some(sent) {
      promises.is_own_progress(db, user, now, sent.progress)
        and promises.are_true_cards(db, user, sent.progress.course, sent.cards)
    }

  // It's the stage and the page that were asked for, and the pages share out all that's found.
  claim succeeds
    and if result is some(sent) {
      sent.stage == (stage else sent.progress.journey.stage)
        and if page is some(asked) and 1 <= asked <= sent.page_count { sent.page == asked }
    }

  claim if succeeds
      and result is some(sent)
      and access.diary_of(db, user.id) is some(own)
      and filtered_timeline(db, user, sent.progress.course, filter, own.profile) returns found {
    is_page_of(sent, found)
  }

  progress = try diary.progress(user, db, now)
  profile = (try access.own_diary(db, user)).profile
  shown_stage = stage else progress.journey.stage

  var found = filtered_timeline(db, user, progress.course, filter, profile)
  counts = Stage.all.map(each_stage => Int(found.count(placed => placed.stage() == each_stage)))
  found.retain(placed => placed.stage() == shown_stage)
  prove promises.is_part_of_timeline(db, user, progress.course, found)

  // Today's marker goes after the entries that land on today.
  passed = found.count(placed => placed.day <= progress.today.day_number())
  page_of_today = if shown_stage == progress.journey.stage {
    some(page_count_for(passed))
  } else {
    none
  }

  page_count = page_count_for(found.size)
  number = (page else page_of_today else 1).clamp(1, page_count)
  first = (number - 1) * page_size
  end = min(first + page_size, found.size)

  StagePage {
    progress,
    stage: shown_stage,
    counts,
    cards: cards_for(db, user, progress.course, found[first..end]),
    cards_before_today: if page_of_today == number { some(passed - first) } else { none },
    page: number,
    page_count,
  }
}

// The counts are of these entries, and the cards are the page's share of those in its stage.
spec fn is_page_of(sent: StagePage, found: [Placed]) -> Bool {
  in_stage = found.filter(placed => placed.stage() == sent.stage)
  skipped = (sent.page - 1) * 25
  sent.counts.size == Stage.all.size
    and (every i, stage in Stage.all {
      sent.counts[i] == found.count(placed => placed.stage() == stage)
    })
    and sent.page_count == max(1, (in_stage.size + 24) / 25)
    and 1 <= sent.page <= sent.page_count
    and sent.cards.size == min(25, in_stage.size - skipped)
    and every i, card in sent.cards { promises.shows(card, in_stage[skipped + i]) }
}

fn filtered_timeline(
  db: State,
  user: User,
  reader: Course,
  filter: Filter,
  profile: Profile,
) -> List<Placed> {
  claim promises.is_part_of_timeline(db, user, reader, result)

  // With no filter, nothing is left out.
  claim if filter == Filter {} {
    every id: Text {
      if access.may_read(db, user, id) {
        any placed in result { placed.written.source.id == id }
      }
    }
  }

  filter.narrow(db, user, timeline_of(db, user, reader), profile)
}

// This never reads db.entries or db.diaries, so privacy.stet needn't look inside a search.
fn Filter.narrow(
  self,
  db: State,
  user: User,
  take timeline: List<Placed>,
  reader: Profile,
) -> List<Placed> {
  timeline.retain(placed => @passes(db, user, placed.written.source, reader))
  timeline
}

fn page_count_for(entries: Size) -> Size { max(1, entries.ceil_div(page_size)) }

fn Filter.passes(self, db: State, user: User, source: Readable, reader: Profile) -> Bool {
  claim if self == Filter {} { result }

  (writing, profile) = (source.entry.writing, source.diary.profile)
  if @topic is some(topic) and topic != writing.topic { return false }
  if @only_my_province and profile.province != reader.province { return false }
  if @only_thanked and not db.thanks.has((source.id, user.id)) { return false }
  search.matches(db, source, @search)
}

// ## Across pages

// One writer's entries keep their order from each page to the next, and none is on two.
pub proof fn pages_keep_order(
  user: User,
  db: State,
  now: Now,
  stage: Stage?,
  filter: Filter,
  one: Int?,
  other: Int?,
) {
  claim if stage_page(user, db, now, stage, filter, one) returns some(earlier)
      and stage_page(user, db, now, stage, filter, other) returns some(later)
      and earlier.page < later.page {
    every first in earlier.cards {
      every second in later.cards { promises.card_may_precede(first, second) }
    }
  }

  if stage_page(user, db, now, stage, filter, one) returns some(a)
      and stage_page(user, db, now, stage, filter, other) returns some(b)
      and a.page < b.page
      and access.diary_of(db, user.id) is some(own) {
    later_page_follows(
      db,
      user,
      a.progress.course,
      filtered_timeline(db, user, a.progress.course, filter, own.profile),
      a,
      b,
    )
  }
}

proof fn later_page_follows(
  db: State,
  user: User,
  reader: Course,
  found: [Placed],
  earlier: StagePage,
  later: StagePage,
) {
  require promises.is_part_of_timeline(db, user, reader, found)
  require is_page_of(earlier, found),
    is_page_of(later, found),
    earlier.stage == later.stage,
    earlier.page < later.page
  claim every i in 0..earlier.cards.size {
    every j in 0..later.cards.size { promises.card_may_precede(earlier.cards[i], later.cards[j]) }
  } by {
    in_stage = found.filter(placed => placed.stage() == earlier.stage)
    promises.cards_keep_order(
      earlier.cards[i],
      later.cards[j],
      in_stage[(earlier.page - 1) * 25 + i],
      in_stage[(later.page - 1) * 25 + j],
    )
  }
}
