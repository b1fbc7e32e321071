// The coordinators' table of shared entries, which is searched and sorted here, a page at a time.
import fields
import time
import extra/data_table { Query, ServerPage }
import extra/text_order
import server/backend { Staff }
import ../share/milestones { Stage }
import ../share/stretch { course_of }
import ../share/writing { Topic }
import ./access
import ./access { Readable }
import ./account
import ./review { Status, status_of }
import ./search
import ./state { State }

pub data Listed {
  key id: Text,
  title: Text,
  writer: Text,
  stage: Stage,
  topic: Topic,
  date: time.Date,
  status: Status,
}

pub Listed is fields.Fields

// The totals are of every shared entry, whatever the query.
pub data Overview { page: ServerPage<Listed>, waiting: Int, shown: Int, hidden: Int }

export query overview(staff: Staff, db: State, query: Query) -> Overview {
  entries = access.reviewable_entries(db, staff)
  statuses = entries.map(found => status_of(db, found))

  var rows =
    entries.filter(found => search.matches(db, found, query.search)).map(found => listed(db, found))
  keep_chosen(edit rows, query.filter_values("stage"), row => row.stage.name)
  keep_chosen(edit rows, query.filter_values("topic"), row => row.topic.name)
  keep_chosen(edit rows, query.filter_values("status"), row => row.status.name)
  sort(edit rows, query.order("status"))

  Overview {
    page: query.page_of(rows),
    waiting: statuses.count(status => status is :reported | :revised),
    shown: statuses.count(status => status is :reported | :current),
    hidden: statuses.count(status => status is :revised | :outdated),
  }
}

fn listed(db: State, found: Readable) -> Listed {
  writing = found.entry.writing
  Listed {
    id: found.id,
    title: writing.title,
    writer: account.name_of(db, found.writer_id),
    stage: course_of(found.diary.journey, writing.date).stage_at(writing.date.day_number()),
    topic: writing.topic,
    date: writing.date,
    status: status_of(db, found),
  }
}

fn keep_chosen(edit rows: List<Listed>, chosen: [Text], name_of: fn(Listed) -> Text) {
  if not chosen.is_empty() { rows.retain(row => chosen.has(name_of(row))) }
}

// Among equals the oldest comes first, since it's the likeliest to be out of date.
fn sort(edit rows: List<Listed>, order: data_table.Sort) {
  rows.sort_by(row => row.date)
  match order.field {
    "title" => text_order.sort_by(edit rows, row => row.title)
    "writer" => text_order.sort_by(edit rows, row => row.writer)
    "stage" => rows.sort_by(row => Int(row.stage))
    "topic" => rows.sort_by(row => row.topic.title)
    "status" => rows.sort_by(row => Int(row.status))
    else => {}
  }

  if order.is_descending { rows.reverse() }
}
