// One entry, for a coordinator to decide on.
import calls
import icons { Icon }
import locale
import router
import widgets/toasts
import ../../src/review { Case }
import ./deadline_box { DeadlineBox }
import ./entry_text { EntryText }
import ./fields { TextArea }
import ./layout { Shell }
import ./review_screen { StatusBadge }
import ./typed_text { Paragraphs, Route, Typed }

view CaseScreen(id: Text) at "/review/{id}" in Shell {
  live case = await Server.review.one(id)

  <title>"Review an entry"</title>
  <div class="reading">
    <header>
      <hgroup><h1>"Review an entry"</h1></hgroup>
      <a class="button ghost" href="/review"><Icon name={icons.arrow_left}/>"All entries"</a>
    </header>
    <article class="card entry">
      <p class="entry-facts">
        <StatusBadge status={@case.status}/>
        <span>
          <Typed text={@case.writer}/>" · "<Route profile={@case.profile}/>
          ", {@case.profile.province.title} · {locale.date(@case.writing.date)}"
        </span>
      </p>
      <EntryText writing={@case.writing}/>
      if @case.writing.deadline is some(deadline) { <DeadlineBox deadline={deadline}/> }
    </article>
    if @case.mark is some(mark) {
      <div class="alert warning note">
        <p>
          <strong>
            <Typed text={mark.coordinator}/>" marked this on {locale.moment_date(mark.marked_at)}."
          </strong>
        </p>
        <Paragraphs text={mark.reason}/>
        if @case.status is :revised { <p>"Its writer has revised it since."</p> }
      </div>
    }
    for i, report in @case.reports key i {
      <div class="alert warning note">
        <p><strong><Typed text={report.reader}/>" reported this."</strong></p>
        <Paragraphs text={report.note}/>
      </div>
    }
    <DecisionForm case={@case}/>
  </div>
}

view DecisionForm(case: Case) {
  live decision = calls.deciding_on(case)

  fn mark_current() {
    await Server.review.mark_current(@decision.seen)
    finish("It's on everyone's timeline.")
  }

  <form
    class="card"
    on.submit={
      await Server.review.mark_outdated(@decision.seen, form)
      form.reset()
      finish("It's hidden from everyone else's timeline.")
    }
  >
    <TextArea label="What's out of date?" name="reason" rows="3" required>
      <small>"The writer sees this, and can revise the entry for you to look at again."</small>
    </TextArea>
    <footer>
      <button class="primary">
        if case.mark is none { "Mark as outdated" } else { "Keep it marked" }
      </button>
      if case.status is not :current {
        <button type="button" on.click={await mark_current()}>
          if case.mark is none { "It's still accurate" } else { "Lift the mark" }
        </button>
      }
    </footer>
  </form>
}

fn finish(outcome: Str) {
  toasts.show(outcome, kind: :success)
  router.return_to("/review")
}
