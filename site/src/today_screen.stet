// The first screen: where the reader is, what others wrote there, and what's coming next.
import icons { Icon }
import locale
import time
import ../../share/progress { Progress }
import ../../src/cards { Card }
import ../../src/suggestions
import ../../src/today
import ../../src/todo_list
import ./entry_card { DatedCard }
import ./layout { Shell }
import ./reach_milestone { ReachMilestone }
import ./start_diary { StartDiary }
import ./today_tasks { rows_on_today, TodayTasks }
import ./track { Track }
import ./wording

view TodayScreen() at "/" in Shell {
  live reading = await Server.today.reading()
  live agenda = await Server.todo_list.mine()
  live suggested = await Server.suggestions.first(rows_on_today)

  if @reading is some(reading) {
    <WhereYouAre progress={reading.progress}/>
    if @agenda is some(agenda) and @suggested is some(suggested) {
      <TodayTasks todos={agenda} suggested={suggested}/>
    }
    <div class="columns">
      <div class="stack present">
        <hgroup>
          <h2>"At your stage"</h2><p>"What others wrote on the way to this point."</p>
        </hgroup>
        <Cards cards={reading.present} reader={reading.progress}>
          "Nobody has written from here yet. Your entry could be the one that the next mover reads."
        </Cards>
      </div>
      <div class="stack coming">
        <hgroup><h2>"Coming next"</h2><p>"What they ran into a step ahead of you."</p></hgroup>
        <Cards cards={reading.coming} reader={reading.progress}>
          "Nobody has written from further ahead yet."
        </Cards>
      </div>
    </div>
    <p class="more"><a href="/timeline">"See your whole timeline"</a></p>
  } else {
    <StartDiary/>
  }
}

view WhereYouAre(progress: Progress) {
  live stage = progress.journey.stage

  <div class="card stack where">
    <div class="row">
      <hgroup><h1>{@stage.title}</h1><p class="summary">{summary(progress)}</p></hgroup>
      if @stage.next_milestone() is some(next) {
        <ReachMilestone key={next} milestone={next} progress={progress}/>
      }
      <a class="button primary" href="/write"><Icon name={icons.pen_line}/>"Write an entry"</a>
    </div>
    <Track progress={progress}/>
    if @stage.next_milestone() is some(next) and progress.journey.date_of(next) < progress.today {
      <p class="alert warning">
        <span>
          "Plans slip. You'll stay at this stage until you say that you've moved on, and entries will fit better if you "
          <a href="/dates">"update your dates"</a>
          "."
        </span>
      </p>
    }
  </div>
}

fn summary(progress: Progress) -> Text {
  journey = progress.journey
  position = progress.position()
  next = journey.stage.next_milestone() else return "{wording.position(position)}."
  days_left = time.days_between(progress.today, journey.date_of(next))
  plan = if days_left < 0 {
    "was planned for {locale.date(journey.date_of(next))}"
  } else {
    "should come {wording.when(days_left).lower_ascii()}"
  }

  day = if journey.stage is :deciding { "" } else { "Day {position.elapsed + 1}. " }
  "{day}Your next milestone {plan}."
}

// `children` is what to say if there are none.
view Cards(cards: List<Card>, reader: Progress, children: view()) {
  if cards.is_empty() { <p class="empty">children()</p> }
  for card in cards { <DatedCard card={card} reader={reader}/> }
}
