// The buttons under someone else's entry.
import icons { Icon }
import router
import widgets/dialog
import widgets/toasts
import ../../src/cards { Card }
import ../../src/responses
import ./fields { TextArea }
import ./typed_text { Typed }

pub view HelpedButton(card: Card) {
  // A press shows at once, and goes back by itself if the server refuses it.
  live is_thanked =
    Server.responses.set_helped.pending_for(card.id)?.has_helped else card.is_thanked
  live count = card.thanks - Int(card.is_thanked) + Int(@is_thanked)

  <button
    class="ghost small helped"
    aria-pressed={@is_thanked}
    on.click={Server.responses.set_helped(card.id, not @is_thanked)}
  >
    <Icon name={icons.heart}/>
    if @count == 0 { "This helped" } else { "This helped · {@count}" }
  </button>
}

// The card that's being reported. It may leave its list while the reader types, or its whole screen
// may go, so the layout draws the dialog.
var reporting: Card? = none

pub view ReportButton(card: Card) {
  if card.is_reported {
    <span class="badge end">"Reported"</span>
  } else {
    <button
      class="ghost small end"
      aria-label="Report {card.writing.title} as out of date"
      on.click={@reporting = card}
    >
      <Icon name={icons.clock_alert}/>
      "Out of date?"
    </button>
  }
}

pub view OpenReport() {
  task close_on_leaving {
    restart on router.segments()

    @reporting = none
  }

  if @reporting is some(card) {
    <ReportDialog key={card.id} card={card} on.close={@reporting = none}/>
  }
}

view ReportDialog(card: Card, on.close) {
  <dialog.Dialog aria-label="Report an entry" on.close={on.close()}>
    <h2>"Is this out of date?"</h2>
    <p class="muted">
      "A coordinator will look at “"
      <Typed text={card.writing.title}/>
      "”. Only coordinators see your name and note."
    </p>
    <form
      on.submit={
        await Server.responses.report(card.id, form)
        toasts.show("Thank you. A coordinator will take a look.", kind: :success)
        on.close()
      }
    >
      <TextArea label="What's changed?" name="note" rows="3" required/>
      <footer>
        <button class="primary">"Send to the coordinators"</button>
        <button type="button" on.click={on.close()}>"Cancel"</button>
      </footer>
    </form>
  </dialog.Dialog>
}
