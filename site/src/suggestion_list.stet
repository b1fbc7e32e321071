// Other people's deadlines, for the reader to add or dismiss.
import ../../src/suggestions { Suggestion }
import ./deadline_box { AddButton }
import ./todo_row { EntryLink }
import ./typed_text { Typed }
import ./wording

// This takes no room if there are none. `children` go at its foot.
pub view SuggestionList(list: List<Suggestion>, children: view()) {
  if not list.is_empty() {
    <div class="card tasks suggestions">
      <h2>"Suggested for you"</h2>
      <ul>
        for suggestion in list { <SuggestionRow suggestion={suggestion}/> }
      </ul>
      children()
    </div>
  }
}

view SuggestionRow(suggestion: Suggestion) {
  live deadline = suggestion.deadline

  <li>
    <div>
      <span class="task"><Typed text={@deadline.task}/></span>
      <p><span class="due">{wording.due(suggestion.due)}</span>" · {wording.terms(@deadline)}"</p>
      <EntryLink id={suggestion.entry_id} title={suggestion.title} writer={suggestion.writer}/>
      <div class="row choices">
        <AddButton entry_id={suggestion.entry_id} deadline={@deadline}/>
        <button
          class="ghost small"
          aria-label="Not for me: {@deadline.task}"
          on.click={await Server.suggestions.dismiss(suggestion.entry_id)}
        >
          "Not for me"
        </button>
      </div>
    </div>
  </li>
}
