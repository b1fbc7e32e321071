// The coordinators' table of shared entries. Those that need a decision come first.
import locale
import extra/data_table { DataTable, FilterOption, Query }
import ../../share/milestones { Stage }
import ../../share/writing { Topic }
import ../../src/review { Status }
import ../../src/review_list
import ./layout { Shell }
import ./typed_text { Typed }

view ReviewScreen(
  edit search: Text = "",
  edit filter: Text = "",
  edit sort: Text = "",
  edit page: Int = 1,
  edit page_size: Int = 25,
) at "/review" in Shell {
  // An awaited call can only read the screen's parameters, so this one can't be given `query`.
  live found =
    await Server.review_list.overview(query_of(@search, @filter, @sort, @page, @page_size))
  live query = query_of(@search, @filter, @sort, @page, @page_size)
  live table = data_table.table(
    @found.page.rows,
    row => row.id,
    columns(),
    @query,
    default_sort: "status",
    server_total: @found.page.total,
    is_loading: @found.page.query != @query,
    on.query: (@search, @filter, @sort, @page, @page_size) = value.parts(),
  )

  <title>"Review"</title>
  <hgroup>
    <h1>"Review"</h1>
    <p>"Rules, fees and forms change. Mark the advice that would now mislead someone."</p>
  </hgroup>
  <dl class="stats">
    <div><dt>"Waiting for you"</dt><dd>"{@found.waiting}"</dd></div>
    <div><dt>"On timelines"</dt><dd>"{@found.shown}"</dd></div>
    <div><dt>"Hidden as outdated"</dt><dd>"{@found.hidden}"</dd></div>
  </dl>
  if @found.shown + @found.hidden == 0 {
    <p class="empty">"Nobody else has shared an entry yet."</p>
  } else {
    <DataTable table={@table} label="Shared entries">
      view cell(row, field) {
        match field {
          "title" => <a class="row-link" href="/review/{row.id}"><Typed text={row.title}/></a>
          "writer" => <Typed text={row.writer}/>
          "stage" => "{row.stage.title}"
          "topic" => "{row.topic.title}"
          "date" => "{locale.date(row.date)}"
          "status" => <StatusBadge status={row.status}/>
          else => "{@table.cell_text(row, field)}"
        }
      }
    </DataTable>
  }
}

fn query_of(search: Str, filter: Str, sort: Str, page: Int, page_size: Int) -> Query {
  Query { search, filter, sort, page, page_size }
}

fn columns() -> List<data_table.Column> {
  stages = Stage.all.map(stage => FilterOption { value: stage.name, label: stage.title })
  topics = Topic.all.map(topic => FilterOption { value: topic.name, label: topic.title })
  statuses = Status.all.map(status => FilterOption { value: status.name, label: label(status) })
  [
    data_table.column("title", "Entry", cell_class: "wrap"),
    data_table.column("writer", "Writer", cell_class: "wrap"),
    data_table.column("stage", "Stage", options: stages),
    data_table.column("topic", "Topic", options: topics),
    data_table.column("date", "Written"),
    data_table.column("status", "Status", options: statuses),
  ]
}

table label(status: Status) -> Str {
  :reported => "Reported"
  :revised  => "Revised"
  :outdated => "Outdated"
  :current  => "Current"
}

pub view StatusBadge(status: Status) {
  <span
    class="badge"
    class.warning={status is :reported | :revised}
    class.danger={status is :outdated}
  >
    {label(status)}
  </span>
}
