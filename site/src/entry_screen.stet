// The entry that a to-do or a suggestion comes from.
import icons { Icon }
import ../../src/single_entry
import ./entry_card { DatedCard }
import ./layout { Shell }
import ./start_diary { StartDiary }

view EntryScreen(id: Text) at "/entries/{id}" in Shell {
  live opened = await Server.single_entry.open(id)

  <title>"Read an entry"</title>
  if @opened is some(opened) {
    <div class="reading">
      <header>
        <hgroup><h1>"Read an entry"</h1></hgroup>
        <a class="button ghost" href="/todo"><Icon name={icons.arrow_left}/>"All to-dos"</a>
      </header>
      <DatedCard card={opened.card} reader={opened.reader}/>
    </div>
  } else {
    <StartDiary/>
  }
}
