// Everyone's entries on the reader's own dates, a stage at a time.
import server/backend { Now, User }
import ../share/milestones { Stage }
import ../share/profile { Profile }
import ../share/progress { Progress }
import ../share/writing { Topic }
import ./access
import ./access { Readable }
import ./cards { Card, cards_for, timeline_of }
import ./diary
import ./line_up { Placed }
import ./promises
import ./search
import ./state { State }

pub data Filter {
  search: Text = "",
  topic: Topic? = none,
  only_my_province: Bool = false,
  only_thanked: Bool = false,
}

pub data StagePage {
  progress: Progress,
  stage: Stage,
  counts: List<Int>,  // how many entries in each stage pass the filter
  cards: List<Card>,
  cards_before_today: Int?,  // where today's marker goes, if it's on this page
  page: Size,
  page_count: Size,
}

const page_size = 25

// With no stage or page, this gives the one that has today. It gives none if they have no dates.
export query stage_page(
  user: User,
  db: State,
  now: Now,
  stage: Stage?,
  filter: Filter,
  page: Int?,
) -> StagePage? {
  claim succeeds and (result is none) == (access.diary_of(db, user.id) is none)
  claim succeeds
    and if result is some(sent) {
      promises.is_own_progress(db, user, now, sent.progress)
        and promises.are_true_cards(db, user, sent.progress.course, sent.cards)
    }

  progress = try diary.progress(user, db, now)
  profile = (try access.own_diary(db, user)).profile
  shown_stage = stage else progress.journey.stage

  var found = timeline_of(db, user, progress.course)
  found.retain(placed => filter.passes(db, user, placed.written.source, profile))
  prove promises.is_part_of_timeline(db, user, progress.course, found)
  counts = Stage.all.map(each_stage => Int(found.count(placed => placed.stage() == each_stage)))
  found.retain(placed => placed.stage() == shown_stage)
  prove promises.is_part_of_timeline(db, user, progress.course, found)

  // Today's marker goes after the entries that land on today.
  passed = found.count(placed => placed.day <= progress.today.day_number())
  page_of_today = if shown_stage == progress.journey.stage {
    some(page_count_for(passed))
  } else {
    none
  }

  page_count = page_count_for(found.size)
  number = (page else page_of_today else 1).clamp(1, page_count)
  first = (number - 1) * page_size
  end = min(first + page_size, found.size)
  proof promises.slice_is_part(db, user, progress.course, found, first, end)

  StagePage {
    progress,
    stage: shown_stage,
    counts,
    cards: cards_for(db, user, progress.course, found[first..end]),
    cards_before_today: if page_of_today == number { some(passed - first) } else { none },
    page: number,
    page_count,
  }
}

fn page_count_for(entries: Size) -> Size { max(1, entries.ceil_div(page_size)) }

fn Filter.passes(self, db: State, user: User, source: Readable, reader: Profile) -> Bool {
  (writing, profile) = (source.entry.writing, source.diary.profile)
  if @topic is some(topic) and topic != writing.topic { return false }
  if @only_my_province and profile.province != reader.province { return false }
  if @only_thanked and not db.thanks.has((source.id, user.id)) { return false }
  search.matches(db, source, @search)
}
