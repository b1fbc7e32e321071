// The reader's to-do list, and the deadlines that are suggested for it.
import icons { Icon }
import ../../src/suggestions
import ../../src/todo_list { Group, ShownTodo }
import ../../src/todos { Plan }
import ./layout { Shell }
import ./start_diary { StartDiary }
import ./suggestion_list { SuggestionList }
import ./todo_dialogs { EditDialog, MakeOwnDialog, WriteDialog }
import ./todo_row { own_task, RemoveButton, TodoRow }

// An edit can outlast its row, which may move to another group, so the screen draws the dialog.
type Open = closed | writing | editing(ShownTodo) | making_own(id: Text)

const suggestions_at_a_time = 50

view TodoScreen(edit suggest: Size = suggestions_at_a_time) at "/todo" in Shell {
  live agenda = await Server.todo_list.mine()
  live suggested = await Server.suggestions.first(@suggest)
  var open = Open.closed

  <title>"To do"</title>
  if @agenda is some(agenda) and @suggested is some(suggested) {
    <header>
      <hgroup><h1>"To do"</h1><p>"On your own dates. Only you can see this list."</p></hgroup>
      <button class="primary" on.click={@open = :writing}>
        <Icon name={icons.plus}/>"Write a to-do"
      </button>
    </header>
    <div class="columns">
      <div class="stack wide">
        if agenda.is_empty() {
          <p class="empty">
            "Nothing to do yet. Write a to-do, or add the deadline from an entry."
          </p>
        }
        for group in Group.all {
          <TodoGroup group={group} all={agenda} on.open={@open = value}/>
        }
      </div>
      <SuggestionList list={suggested.first}>
        if suggested.more > 0 {
          <button on.click={@suggest += suggestions_at_a_time}>
            "Show more ({suggested.more.with_commas()} left)"
          </button>
        }
      </SuggestionList>
    </div>
    match @open {
      :closed => {}
      :writing => <WriteDialog on.close={@open = :closed}/>
      :making_own(id) => <MakeOwnDialog id={id} on.close={@open = :closed}/>
      :editing(was) => {
        todo = agenda.first_where(it => it.id == was.id) else was
        if own_task(todo.about) is some(task) {
          <EditDialog
            id={todo.id}
            plan={Plan { task, timing: todo.timing }}
            on.close={@open = :closed}
          />
        }
      }
    }
  } else {
    <StartDiary/>
  }
}

table heading(group: Group) -> Str {
  :overdue  => "Overdue"
  :due_soon => "Due soon"
  :later    => "Later"
  :done     => "Done"
}

view TodoGroup(group: Group, all: List<ShownTodo>, on.open: Open) {
  live here = all.filter(todo => todo.group == group)

  if not @here.is_empty() {
    <div class="card tasks group-{group.name}">
      <h2>{heading(group)}</h2>
      <ul>
        for todo in @here {
          <TodoRow todo={todo}>
            if own_task(todo.about) is some(task) {
              <button
                class="ghost icon small"
                aria-label="Edit {task}"
                on.click={on.open(:editing(todo))}
              >
                <Icon name={icons.pencil}/>
              </button>
            } else if todo.about is :unavailable {
              <button
                class="ghost icon small"
                aria-label="Give it a task"
                on.click={on.open(:making_own(todo.id))}
              >
                <Icon name={icons.pencil}/>
              </button>
            }
            <RemoveButton todo={todo}/>
          </TodoRow>
        }
      </ul>
    </div>
  }
}
