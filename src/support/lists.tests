// Keeping a to-do list, and reading its suggestions.
import calls { Seen }
import server/scenarios { TestClient }
import ../../share/deadlines { Deadline, Due, Task }
import ../single_entry
import ../suggestions { Suggestion }
import ../todo_list { ShownTodo }
import ../todos { Plan }
import ./samples { after_applying }

// Adds a to-do that's due so many days after applying, and returns its id.
pub fn write_todo(who: TestClient, task: Str, days: Int) -> Text {
  who.send(Server.todos.write(Plan { task, timing: after_applying(days) }))
}

pub fn deadline_seen_by(reader: TestClient, entry_id: Text) -> Seen<Deadline> {
  opened = reader.send(Server.single_entry.open(entry_id)) else panic("no diary")
  Seen.of(opened.card.writing.deadline else panic("no deadline"))
}

// Adds an entry's deadline, as its card has it now.
pub fn add_to_list(reader: TestClient, entry_id: Text) {
  reader.send(Server.todos.add(entry_id, deadline_seen_by(reader, entry_id)))
}

pub fn todos_of(who: TestClient) -> List<ShownTodo> {
  who.send(Server.todo_list.mine()) else panic("no diary")
}

// The call that a screen makes while it shows this to-do.
pub fn ticking(shown: ShownTodo, is_done: Bool = true) -> calls.ExportCall<()> {
  seen_task: Task? = if shown.about is :advice(advice) { advice.task } else { none }
  Server.todos.set_done(shown.id, is_done, seen_task)
}

// A line for each to-do, with its group, its due date, its task and any date that it offers.
pub fn agenda(who: TestClient) -> List<Text> {
  todos_of(who).map(todo => {
    task = match todo.about {
      :own(task) => Text(task)
      :advice(advice) =>
        "{advice.task}{advice.offer.map(offer => Text(", or {offer.due.date}")) else ""}"
      :unavailable => "(unavailable)"
    }

    Text("{todo.group.name} {due_text(todo.due)} {task}")
  })
}

// Every suggestion's title, or whichever `part` of it is asked for.
pub fn suggested_to(who: TestClient, part: fn(Suggestion) -> Text = title_of) -> List<Text> {
  all = who.send(Server.suggestions.first(1_000)) else panic("no diary")
  expect all.more == 0
  all.first.map(suggestion => part(suggestion))
}

pub fn title_of(suggestion: Suggestion) -> Text { copy suggestion.title }

// A date that's estimated has "~" before it.
pub fn due_text(due: Due) -> Text { "{if due.is_estimated { "~" } else { "" }}{due.date}" }
