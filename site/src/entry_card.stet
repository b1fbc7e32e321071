// An entry as it's shown on a reader's timeline.
import avatar { Avatar }
import icons { Icon }
import locale
import time
import ../../share/progress { Progress }
import ../../src/cards { Card }
import ./deadline_box { YourDeadline }
import ./entry_text { EntryText }
import ./responses { HelpedButton, ReportButton }
import ./typed_text { Route, Typed }
import ./wording

pub view EntryCard(card: Card, reader: Progress) {
  live profile = card.profile

  <article
    class="card entry stage-{card.position.stage.name}"
    class.hidden-entry={not card.is_shared or card.is_outdated}
  >
    <div class="byline">
      <Avatar name={card.writer}/>
      <div>
        <strong>
          if card.is_own {
            "You"
          } else {
            <a href="/movers/{card.writer_id}"><Typed text={card.writer}/></a>
          }
        </strong>
        <small><Route profile={@profile}/>" · {@profile.household.title}"</small>
      </div>
      <span class="badge">{card.writing.topic.title}</span>
    </div>
    <EntryText writing={card.writing}/>
    if card.writing.deadline is some(deadline) {
      <YourDeadline entry_id={card.id} deadline={deadline} reader={reader}/>
    }
    <p class="entry-facts">
      if card.position.length is some(length) {
        <span class="meter">
          <span style.width="{card.position.elapsed * 100 / length}%"></span>
        </span>
      }
      <span class="position">
        {wording.position(card.position, whose: if card.is_own { "your" } else { "their" })}
      </span>
      <span>"Written {locale.date(card.writing.date, :month_and_year)}"</span>
      if not card.is_shared {
        <span class="badge"><Icon name={icons.lock}/>"Only you can see this"</span>
      }
      if card.is_outdated { <span class="badge warning">"Marked outdated"</span> }
    </p>
    if not card.is_own {
      <div class="entry-actions"><HelpedButton card={card}/><ReportButton card={card}/></div>
    }
  </article>
}

// A card under a line that says when it falls for the reader.
pub view DatedCard(card: Card, reader: Progress) {
  live when = wording.when(time.days_between(reader.today, card.your_date))

  <div class="dated stage-{card.position.stage.name}">
    <p class="when">"{@when} for you · {card.position.stage.title}"</p>
    <EntryCard card={card} reader={reader}/>
  </div>
}
