// Everyone's moves side by side, in real days.
import avatar { Avatar }
import ../../share/progress { Progress }
import ../../src/diary
import ../../src/movers { Mover, Pace }
import ./layout { Shell }
import ./stage_bar { StageBar, StageLegend }
import ./typed_text { Route, Typed }
import ./wording

// One very long move is cut off, so that it can't shrink all the others to slivers.
const most_days_drawn = 730

view MoversScreen() at "/movers" in Shell {
  live roster = await Server.movers.roster()
  live own = await Server.diary.progress()
  live longest = @roster.others.map(mover => mover.progress.course.total_days()).max() else 0
  live scale = min(max(@longest, @own?.course.total_days() else 0), most_days_drawn)

  <title>"Movers"</title>
  <hgroup><h1>"Movers"</h1><p>"The same milestones, at very different speeds."</p></hgroup>
  if not @roster.paces.is_empty() {
    <dl class="paces">
      for pace in @roster.paces { <PaceFigure pace={pace}/> }
    </dl>
  }
  if @roster.others.is_empty() {
    <p class="empty">"Other movers appear here once they've shared an entry."</p>
  } else {
    <div class="card stack">
      <StageLegend/>
      <ul class="moves">
        if @own is some(own) { <OwnRow progress={own} scale={@scale}/> }
        for mover in @roster.others { <MoverRow mover={mover} scale={@scale}/> }
      </ul>
    </div>
  }
}

view PaceFigure(pace: Pace) {
  <div class="stage-{pace.stage.name}">
    <dt>{pace.stage.title}</dt>
    <dd class="figure">{wording.days(pace.median)}</dd>
    if pace.movers == 1 {
      <dd>"From one mover"</dd>
    } else {
      <dd>"Median of {pace.movers} movers"</dd>
      <dd>"Between {pace.shortest} and {pace.longest}"</dd>
    }
  </div>
}

view OwnRow(progress: Progress, scale: Int) {
  <li>
    <div class="who own">
      <div><strong>"You"</strong><small>{progress.journey.stage.title}</small></div>
    </div>
    <StageBar progress={progress} scale={scale}/>
  </li>
}

view MoverRow(mover: Mover, scale: Int) {
  <li>
    <div class="who">
      <Avatar name={mover.name}/>
      <div>
        <strong><a href="/movers/{mover.id}"><Typed text={mover.name}/></a></strong>
        <small>
          <Route profile={mover.profile}/>" · {mover.entries.with_noun("entry", "entries")}"
        </small>
      </div>
    </div>
    <StageBar progress={mover.progress} scale={scale}/>
  </li>
}
