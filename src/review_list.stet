// The coordinators' table of shared entries, which is searched and sorted here, a page at a time.
import fields
import time
import extra/data_table { Query, ServerPage }
import extra/text_order
import server/backend { Staff }
import ../share/milestones { Stage }
import ../share/stretch { course_of }
import ../share/writing { Topic }
import ./access
import ./access { Readable }
import ./account
import ./review { Status, status_of }
import ./search
import ./state { State }

pub data ReviewRow {
  key id: Text,
  title: Text,
  writer: Text,
  stage: Stage,
  topic: Topic,
  date: time.Date,
  status: Status,
}

pub ReviewRow is fields.Fields

// The totals are of every entry that someone else shares, whatever the query.
pub data Overview { page: ServerPage<ReviewRow>, waiting: Int, shown: Int, hidden: Int }

export query overview(staff: Staff, db: State, query: Query) -> Overview {
  // Each row is of an entry that someone else shares, whatever was searched for.
  claim succeeds and every row in result.page.rows { lists_reviewable(db, staff, row) }

  // The totals count each of those once, and none that's private or the coordinator's own.
  claim succeeds
    and result.shown + result.hidden
      == access.saved_ids(db).count(id => access.may_review(db, staff, id))

  asked = shortened(query)
  entries = access.reviewable_entries(db, staff)
  statuses = entries.map(found => status_of(db, found))

  var rows = entries
    .filter(found => search.matches(db, found, asked.search))
    .map(found => row_of(db, staff, found))
  prove every row in rows { lists_reviewable(db, staff, row) }
  keep_chosen(edit rows, asked.filter_values("stage"), row => row.stage.name)
  keep_chosen(edit rows, asked.filter_values("topic"), row => row.topic.name)
  keep_chosen(edit rows, asked.filter_values("status"), row => row.status.name)
  prove every row in rows { lists_reviewable(db, staff, row) }
  sort(edit rows, asked.order("status"))
  prove every row in rows { lists_reviewable(db, staff, row) }

  Overview {
    page: asked.page_of(rows),
    waiting: statuses.count(status => status is :reported | :revised),
    shown: statuses.count(status => status is :reported | :current),
    hidden: statuses.count(status => status is :revised | :outdated),
  }
}

// In bytes. Ticking every choice takes about 300, and a far longer list is slow to read.
const longest_list = 1_000

fn shortened(query: Query) -> Query {
  Query {
    ..query,
    filter: query.filter.first_bytes(longest_list),
    sort: query.sort.first_bytes(longest_list),
  }
}

spec fn lists_reviewable(db: State, staff: Staff, row: ReviewRow) -> Bool {
  opaque
  access.saved(db, row.id) is some(found)
    and access.may_review(db, staff, row.id)
    and row.title == found.entry.writing.title
    and row.topic == found.entry.writing.topic
    and row.date == found.entry.writing.date
}

// Only the claim reads `_staff`, to say who may review the row.
fn row_of(db: State, _staff: Staff, found: Readable) -> ReviewRow {
  claim if access.is_saved(db, found) and access.may_review(db, _staff, found.id) {
    lists_reviewable(db, _staff, result)
  }

  writing = found.entry.writing
  ReviewRow {
    id: found.id,
    title: writing.title,
    writer: account.name_of(db, found.writer_id),
    stage: course_of(found.diary.journey, writing.date).stage_at(writing.date.day_number()),
    topic: writing.topic,
    date: writing.date,
    status: status_of(db, found),
  }
}

fn keep_chosen(edit rows: List<ReviewRow>, chosen: [Text], name_of: fn(ReviewRow) -> Text) {
  if not chosen.is_empty() { rows.retain(row => chosen.has(name_of(row))) }
}

// Among equals the oldest comes first, since it's the likeliest to be out of date.
fn sort(edit rows: List<ReviewRow>, order: data_table.Sort) {
  claim is_permutation(rows, old rows)

  rows.sort_by(row => row.date)
  match order.field {
    "title" => sort_by_text(edit rows, row => row.title)
    "writer" => sort_by_text(edit rows, row => row.writer)
    "stage" => rows.sort_by(row => Int(row.stage))
    "topic" => rows.sort_by(row => row.topic.title)
    "status" => rows.sort_by(row => Int(row.status))
    else => {}
  }

  if order.is_descending { rows.reverse() }
}

// The library's sort doesn't say that it keeps the same rows, so this does.
fn sort_by_text(edit rows: List<ReviewRow>, text_of: fn(ReviewRow) -> Text) {
  claim is_permutation(rows, old rows)

  text_order.sort_by(edit rows, text_of)
}
