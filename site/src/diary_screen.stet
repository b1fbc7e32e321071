// A mover's own diary, newest first, under the stage that each entry falls in.
import calls
import icons { Icon }
import locale
import widgets/dialog
import widgets/toasts
import ../../share/milestones { Stage }
import ../../share/progress { Progress }
import ../../src/diary
import ../../src/entries { EntryWithRemarks, Outdated }
import ./deadline_box { YourDeadline }
import ./entry_text { EntryText, StageHeading }
import ./layout { Shell }
import ./start_diary { StartDiary }
import ./typed_text { isolated, Paragraphs }

view DiaryScreen() at "/diary" in Shell {
  live progress = await Server.diary.progress()
  live mine = await Server.entries.mine()

  <title>"My diary"</title>
  if @progress is some(progress) {
    <div class="reading">
      <header>
        <hgroup>
          <h1>"My diary"</h1>
          <p>
            "{@mine.size.with_noun("entry", "entries")}, {@mine.count(it => it.entry.is_shared)} shared"
          </p>
        </hgroup>
        <a class="button ghost" href="/dates"><Icon name={icons.calendar}/>"My dates"</a>
        <a class="button primary" href="/write"><Icon name={icons.pen_line}/>"Write an entry"</a>
      </header>
      if @mine.is_empty() {
        <p class="empty">"Nothing here yet. {progress.journey.stage.prompt()}"</p>
      }
      for stage in reverse Stage.all {
        <StageEntries stage={stage} progress={progress} all={@mine}/>
      }
    </div>
  } else {
    <StartDiary/>
  }
}

view StageEntries(stage: Stage, progress: Progress, all: List<EntryWithRemarks>) {
  live here =
    all.filter(it => progress.course.stage_at(it.entry.writing.date.day_number()) == stage)

  if not @here.is_empty() {
    <StageHeading stage={stage}/>
    for listed in @here key listed.entry.id { <OwnEntryCard listed={listed} progress={progress}/> }
  }
}

view OwnEntryCard(listed: EntryWithRemarks, progress: Progress) {
  live entry = listed.entry
  live title = @entry.writing.title
  live decision = calls.deciding_on(@entry)

  fn withdraw() {
    await Server.entries.withdraw(@entry.id)
    toasts.show("Withdrawn. It has left everyone else's timeline.")
  }

  fn delete() {
    question = "Delete “{isolated(@title)}”?"
    if await dialog.confirm(
      question,
      "This can't be undone.",
      accept: "Delete",
      is_destructive: true,
    ) {
      await Server.entries.delete(@decision.seen)
    }
  }

  <article
    class="card entry"
    class.hidden-entry={not @entry.is_shared or listed.outdated is not none}
  >
    <p class="entry-facts">
      <span>{locale.date(@entry.writing.date, :long)}</span>
      <span class="badge">{@entry.writing.topic.title}</span>
      if listed.thanks > 0 {
        <span class="badge success">
          <Icon name={icons.heart}/>"Helped {listed.thanks.with_noun("person", "people")}"
        </span>
      }
      if not @entry.is_shared {
        <span class="badge"><Icon name={icons.lock}/>"Only you can see this"</span>
      }
    </p>
    <EntryText writing={@entry.writing}/>
    if @entry.writing.deadline is some(deadline) {
      <YourDeadline entry_id={@entry.id} deadline={deadline} reader={progress}/>
    }
    if listed.outdated is some(outdated) {
      <OutdatedNotice outdated={outdated} is_shared={@entry.is_shared}/>
    }
    <div class="entry-actions">
      <a class="button ghost small" href="/diary/{@entry.id}" aria-label="Edit {@title}">
        <Icon name={icons.pencil}/>
        "Edit"
      </a>
      if @entry.is_shared {
        <button class="ghost small" aria-label="Withdraw {@title}" on.click={await withdraw()}>
          <Icon name={icons.eye_off}/>
          "Withdraw"
        </button>
      } else {
        <button
          class="ghost small"
          aria-label="Share {@title}"
          on.click={await Server.entries.share(@decision.seen)}
        >
          <Icon name={icons.eye}/>
          "Share"
        </button>
      }
      <button class="ghost small end" aria-label="Delete {@title}" on.click={await delete()}>
        <Icon name={icons.trash}/>
        "Delete"
      </button>
    </div>
  </article>
}

view OutdatedNotice(outdated: Outdated, is_shared: Bool) {
  <div class="alert warning note">
    <p><strong>"A coordinator marked this as outdated."</strong></p>
    <Paragraphs text={outdated.reason}/>
    <p>
      if not is_shared {
        "Coordinators can't see it while it's private. Once you've revised it, share it for them to look again."
      } else if outdated.is_revised {
        "You've revised it. It stays off other timelines until a coordinator lifts the mark."
      } else {
        "It has left other timelines. If you edit it, a coordinator will look again."
      }
    </p>
  </div>
}
