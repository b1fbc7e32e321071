// Keeping a diary, reading others', and reviewing them.
import calls { Edit, Seen }
import extra/data_table { Query }
import server/scenarios { TestClient }
import ../../share/deadlines { Deadline }
import ../../share/milestones { Stage }
import ../../share/profile { Profile }
import ../../share/writing { Topic, Writing }
import ../diary { Details }
import ../entries { OwnEntry, Rewrite }
import ../review { Case }
import ../review_list
import ../timeline { Filter }
import ./accounts { joined }
import ./samples { days, sample_profile, writing_of }

pub fn set_dates(who: TestClient, dates: Str, stage: Stage, profile: Profile = sample_profile()) {
  details = Details { profile, dates: days(dates), stage }
  _ = who.send(Server.diary.save(Edit.of(who.send(Server.diary.mine()), details)))
}

// Someone who has joined and started a diary.
pub fn mover(
  name: Str,
  dates: Str,
  stage: Stage,
  profile: Profile = sample_profile(),
) -> TestClient {
  who = joined(name)
  set_dates(who, dates, stage, profile: profile)
  who
}

// Adds an entry, and returns its id.
pub fn write(
  who: TestClient,
  date: Str,
  title: Str,
  topic: Topic = :everyday,
  is_shared: Bool = true,
) -> Text {
  who.send(Server.entries.add(Writing { ..writing_of(date, title), topic }, is_shared))
}

// Adds an entry that has a deadline, and returns its id.
pub fn advise(writer: TestClient, title: Str, deadline: Deadline, is_shared: Bool = true) -> Text {
  writer.send(
    Server.entries.add(Writing { ..writing_of("2026-02-14", title), deadline }, is_shared)
  )
}

pub fn as_seen(writer: TestClient, id: Text) -> Seen<OwnEntry> {
  Seen.of(writer.send(Server.entries.one(id)))
}

// The call that saves an edit, from a screen that says `is_shared`.
pub fn editing(id: Text, is_shared: Bool, was: Writing, now: Writing) -> calls.ExportCall<Rewrite> {
  change = Edit.of(Rewrite { writing: was }, Rewrite { writing: now })
  Server.entries.update(id, Seen.of(is_shared), none, change)
}

pub fn retitle(writer: TestClient, id: Text, title: Str) {
  saved = writer.send(Server.entries.one(id))
  _ = writer.send(editing(id, saved.is_shared, saved.writing, Writing { ..saved.writing, title }))
}

pub fn set_deadline(writer: TestClient, id: Text, deadline: Deadline?) {
  saved = writer.send(Server.entries.one(id))
  _ = writer.send(editing(id, saved.is_shared, saved.writing, Writing {
    ..saved.writing,
    deadline,
  }))
}

// Each entry's title and the reader's date for it, for the whole move.
pub fn timeline_for(reader: TestClient, filter: Filter = Filter {}) -> List<Text> {
  Stage.all.flat_map(stage => {
    page = reader.send(Server.timeline.stage_page(stage, filter, none)) else panic("no diary")
    page.cards.map(card => Text("{card.your_date} {card.writing.title}"))
  })
}

pub fn case_seen_by(coordinator: TestClient, id: Text) -> Seen<Case> {
  Seen.of(coordinator.send(Server.review.one(id)))
}

pub fn mark(coordinator: TestClient, id: Text, reason: Str = "The fee has changed.") {
  coordinator.send(Server.review.mark_outdated(case_seen_by(coordinator, id), reason))
}

pub fn titles(coordinator: TestClient, query: Query = Query {}) -> List<Text> {
  coordinator.send(Server.review_list.overview(query)).page.rows.map(row => row.title)
}
