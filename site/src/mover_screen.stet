// One mover's shared entries, and how their move is stretched to fit the reader's.
import ../../src/movers
import ./entry_card { DatedCard }
import ./layout { Shell }
import ./start_diary { StartDiary }
import ./stretch_diagram { StretchDiagram }
import ./typed_text { Route, Typed }

view MoverScreen(id: Text) at "/movers/{id}" in Shell {
  live story = await Server.movers.story(id)

  if @story is some(story) {
    (mover, profile) = (story.mover, story.mover.profile)
    <title>{mover.name}</title>
    <hgroup>
      <h1><Typed text={mover.name}/></h1>
      <p>
        <Route profile={profile}/>
        ", {profile.province.title} · {profile.household.title} · Now: {mover.progress.journey.stage.title}"
      </p>
    </hgroup>
    <StretchDiagram
      writer={mover.name}
      theirs={mover.progress}
      yours={story.reader}
      cards={story.cards}
    />
    <div class="reading">
      for card in story.cards { <DatedCard card={card} reader={story.reader}/> }
    </div>
  } else {
    <StartDiary/>
  }
}
