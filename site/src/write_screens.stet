// The forms that add an entry and edit one.
import calls
import drafts
import editing { Draft }
import router
import ../../share/journey { Day }
import ../../share/profile { Province }
import ../../share/progress { Progress }
import ../../share/writing { Topic, Writing }
import ../../src/diary
import ../../src/entries { Rewrite }
import ./deadline_fields { TimingFields }
import ./fields { Field, TextArea }
import ./layout { Shell }
import ./start_diary { StartDiary }
import ./typed_text { RightToLeftNotices }

view WriteScreen() at "/write" in Shell {
  live progress = await Server.diary.progress()

  <title>"Write an entry"</title>
  if @progress is some(progress) { <NewEntryForm progress={progress}/> } else { <StartDiary/> }
}

view NewEntryForm(progress: Progress) {
  var draft = Draft<Writing>.blank().preset((edit new) => {
    if Day.of(progress.today) is some(today) { new.date.set(today) }
    new.topic.set(:everyday)
  })

  <div class="reading">
    <hgroup><h1>"Write an entry"</h1><p>{progress.journey.stage.prompt()}</p></hgroup>
    <form
      class="card"
      edits={edit @draft}
      key={1}
      on.submit={
        _ = await Server.entries.add(form)
        form.reset()
        router.push("/diary")
      }
    >
      <WritingFields writing={edit @draft}/>
      <drafts.Autosave name="new entry"/>
      <footer>
        <button class="primary" name="is_shared" value="true">"Share with other movers"</button>
        <button name="is_shared" value="false">"Keep it private"</button>
        <button
          type="button"
          class="ghost"
          on.click={
            form.reset()
            router.push("/diary")
          }
        >
          "Discard"
        </button>
      </footer>
    </form>
  </div>
}

// src/private_typing.stet says how this screen and the server keep private typing unpublished.
view EditScreen(id: Text) at "/diary/{id}" in Shell {
  live entry = await Server.entries.one(id)
  live sharing = calls.deciding_on(@entry.is_shared)
  var draft = Draft.of(Rewrite { writing: @entry.writing })
  var warned_of: Int? = none

  // Comparing drafts, and not their values, also counts a deadline that has been folded away.
  fn stamp_draft() {
    if @draft.writing == Draft.of(@entry.writing) {
      @draft.private_stamp.set(none)
    } else if not @entry.is_shared {
      @draft.private_stamp.set(new_stamp())
    }
  }

  // A refusal is only a warning about this draft if the screen now says that the entry is shared.
  fn save(change: calls.Edit<Rewrite>) {
    await Server.entries.update(id, @sharing.seen, @warned_of, change) catch error {
      if error.code == "changed_elsewhere" and @entry.is_shared {
        @warned_of = @draft.private_stamp.value()
      }

      fail error
    }

    router.push("/diary")
  }

  <title>"Edit an entry"</title>
  <div class="reading">
    <hgroup>
      <h1>"Edit an entry"</h1>
      <p>
        if @entry.is_shared { "This entry is shared." } else { "Only you can see this entry." }
      </p>
    </hgroup>
    <form
      class="card"
      edits={edit @draft}
      key={id}
      on.input={stamp_draft()}
      on.submit={await save(form)}
    >
      <WritingFields writing={edit @draft.writing}/>
      <RightToLeftNotices/>
      <drafts.Autosave name="entry"/>
      <footer>
        <button class="primary">"Save"</button>
        <button
          type="button"
          on.click={
            form.reset()
            router.push("/diary")
          }
        >
          "Cancel"
        </button>
      </footer>
    </form>
  </div>
}

// It's random, since a count would repeat in another tab, and a warning about one tab's draft would
// then let another's through. JavaScript's numbers hold any of these exactly.
fn new_stamp() -> Int { Random.below(1 << 50) }

view WritingFields(edit writing: Draft<Writing>) {
  <WithoutEnter>
    <div class="columns" style.--column-width="12rem">
      <Field label="Date" type="date" value={edit @writing.date} required/>
      <label>
        "Topic"
        <select value={edit @writing.topic}>
          for topic in Topic.all {
            <option value={topic.name}>{topic.title}</option>
          }
        </select>
      </label>
    </div>
    <Field label="Title" value={edit @writing.title} required autofocus/>
  </WithoutEnter>
  <TextArea
    label="Your entry"
    class="entry-body"
    style.min-height="14rem"
    value={edit @writing.body}
    required
  />
  <WithoutEnter>
    <label><input type="checkbox" checked={edit @writing.deadline}/>"It has a deadline"</label>
    if @writing.deadline.is_on() {
      <Field
        label="Task"
        value={edit @writing.deadline.task}
        placeholder="Give biometrics"
        required
      />
      <TimingFields timing={edit @writing.deadline.timing}/>
      <label>
        "Where it applies"
        <select value={edit @writing.deadline.province}>
          <option value="">"All of Canada"</option>
          for province in Province.all {
            <option value={province.name}>{province.title}</option>
          }
        </select>
      </label>
    }
  </WithoutEnter>
}

// Enter would press the first button, and share an entry that wasn't finished. So would
// Shift+Enter, which `on.keydown.enter` doesn't hear.
view WithoutEnter(children: view()) {
  <div class="stack" on.keydown={if event.key == "Enter" { event.prevent_default() }}>
    children()
  </div>
}
