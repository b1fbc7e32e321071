// The coordinators' table of shared entries. Those that need a decision come first.
import locale
import extra/data_table { DataTable, FilterOption }
import ../../share/milestones { Stage }
import ../../share/writing { Topic }
import ../../src/review { Listed, Status }
import ./layout { Shell }

view ReviewScreen() at "/review" in Shell {
  live listed = await Server.review.list()
  live table = data_table.table(@listed, row => row.id, columns(), default_sort: "status,date")

  <title>"Review"</title>
  <hgroup>
    <h1>"Review"</h1>
    <p>"Rules, fees and forms change. Mark the advice that would now mislead someone."</p>
  </hgroup>
  <dl class="stats">
    <div>
      <dt>"Waiting for you"</dt>
      <dd>"{@listed.count(row => row.status is :reported | :revised)}"</dd>
    </div>
    <div>
      <dt>"On timelines"</dt><dd>"{@listed.count(row => row.status is :reported | :current)}"</dd>
    </div>
    <div>
      <dt>"Hidden as outdated"</dt>
      <dd>"{@listed.count(row => row.status is :outdated | :revised)}"</dd>
    </div>
  </dl>
  if @listed.is_empty() {
    <p class="empty">"Nobody has shared an entry yet."</p>
  } else {
    <DataTable table={@table} label="Shared entries">
      view cell(row, field) {
        match field {
          "title" => <a class="row-link" href="/review/{row.id}">{row.title}</a>
          "stage" => "{row.stage.title}"
          "topic" => "{row.topic.title}"
          "date" => "{locale.date(row.date)}"
          "status" => <StatusBadge status={row.status}/>
          else => "{@table.cell_text(row, field)}"
        }
      }
    </DataTable>
  }
}

fn columns() -> List<data_table.Column> {
  stages = Stage.all.map(stage => FilterOption { value: stage.name, label: stage.title })
  topics = Topic.all.map(topic => FilterOption { value: topic.name, label: topic.title })
  statuses = Status.all.map(status => FilterOption { value: status.name, label: label(status) })
  [
    data_table.column("title", "Entry", cell_class: "wrap"),
    data_table.column("writer", "Writer"),
    data_table.column("stage", "Stage", options: stages),
    data_table.column("topic", "Topic", options: topics),
    data_table.column("date", "Written"),
    data_table.column("status", "Status", options: statuses),
  ]
}

table label(status: Status) -> Str {
  :reported => "Reported"
  :revised  => "Revised"
  :outdated => "Outdated"
  :current  => "Current"
}

pub view StatusBadge(status: Status) {
  <span
    class="badge"
    class.warning={status is :reported | :revised}
    class.danger={status is :outdated}
  >
    {label(status)}
  </span>
}
