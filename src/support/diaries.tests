// Keeping a diary, reading others', and reviewing them.
import calls { Edit, Seen }
import extra/data_table { Query }
import server/scenarios { TestClient }
import ../../share/deadlines { Deadline }
import ../../share/milestones { Stage }
import ../../share/profile { Profile }
import ../../share/writing { Topic, Writing }
import ../diary { Details }
import ../entries { OwnEntry, Rewrite }
import ../review { Case }
import ../review_list
import ../timeline { Filter }
import ./accounts { joined }
import ./samples { days, sample_profile, writing_of }

pub fn set_dates(who: TestClient, dates: Str, stage: Stage, profile: Profile = sample_profile()) {
  details = Details { profile, dates: days(dates), stage }
  _ = who.send(Server.diary.save(Edit.of(who.send(Server.diary.mine()), details)))
}

// Someone who has joined and started a diary.
pub fn mover(
  name: Str,
  dates: Str,
  stage: Stage,
  profile: Profile = sample_profile(),
) -> TestClient {
  who = joined(name)
  set_dates(who, dates, stage, profile: profile)
  who
}

// Adds an entry, and returns its id. The usual date is halfway through Ann's wait for her permit.
pub fn write(
  who: TestClient,
  title: Str,
  date: Str = "2026-02-14",
  topic: Topic = :everyday,
  body: Str? = none,
  deadline: Deadline? = none,
  is_shared: Bool = true,
) -> Text {
  var writing = Writing { ..writing_of(date, title), topic, deadline }
  if body is some(words) { writing.body = words }
  who.send(Server.entries.add(writing, is_shared))
}

pub fn as_seen(writer: TestClient, id: Text) -> Seen<OwnEntry> {
  Seen.of(writer.send(Server.entries.one(id)))
}

// The call that saves an edit, from a screen that says `is_shared`.
pub fn editing(id: Text, is_shared: Bool, was: Writing, now: Writing) -> calls.ExportCall<Rewrite> {
  change = Edit.of(Rewrite { writing: was }, Rewrite { writing: now })
  Server.entries.update(id, Seen.of(is_shared), none, change)
}

// Edits an entry, from a screen that's up to date.
pub fn revise(writer: TestClient, id: Text, change: fn(edit Writing)) {
  saved = writer.send(Server.entries.one(id))
  var revised = copy saved.writing
  change(edit revised)
  _ = writer.send(editing(id, saved.is_shared, saved.writing, revised))
}

// Each entry's title and the reader's date for it, for the whole move.
pub fn timeline_for(reader: TestClient, filter: Filter = Filter {}) -> List<Text> {
  Stage.all.flat_map(stage => {
    page = reader.send(Server.timeline.stage_page(stage, filter, none)) else panic("no diary")
    page.cards.map(card => Text("{card.your_date} {card.writing.title}"))
  })
}

pub fn case_seen_by(coordinator: TestClient, id: Text) -> Seen<Case> {
  Seen.of(coordinator.send(Server.review.one(id)))
}

pub fn mark(coordinator: TestClient, id: Text, reason: Str = "The fee has changed.") {
  coordinator.send(Server.review.mark_outdated(case_seen_by(coordinator, id), reason))
}

pub fn titles_in_review(coordinator: TestClient, query: Query = Query {}) -> List<Text> {
  coordinator.send(Server.review_list.overview(query)).page.rows.map(row => row.title)
}
