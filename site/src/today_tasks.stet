// What's pressing, above Today's entries. Either card takes no room if it's empty.
import ../../src/suggestions { Suggested }
import ../../src/todo_list { ShownTodo }
import ./suggestion_list { SuggestionList }
import ./todo_row { TodoRow }

pub const rows_on_today = 5

pub view TodayTasks(todos: List<ShownTodo>, suggested: Suggested) {
  live pressing = todos.filter(todo => todo.group is :overdue | :due_soon)
  live shown = min(@pressing.size, rows_on_today)

  if not @pressing.is_empty() or not suggested.first.is_empty() {
    <div class="columns today-tasks">
      if not @pressing.is_empty() {
        <div class="card tasks pressing">
          <h2>"On your list"</h2>
          <ul>
            for todo in @pressing[..@shown] {
              <TodoRow todo={todo}>
                if todo.group is :overdue { <span class="badge danger">"Overdue"</span> }
              </TodoRow>
            }
          </ul>
          <More count={@pressing.size - @shown}/>
        </div>
      }
      <SuggestionList list={suggested.first}><More count={suggested.more}/></SuggestionList>
    </div>
  }
}

view More(count: Int) {
  if count > 0 {
    <p class="more"><a href="/todo">"{count.with_commas()} more in To do"</a></p>
  }
}
