// The form that starts a diary, and later changes its dates.
import drafts
import editing { Draft }
import router
import time
import widgets/toasts
import ../../share/journey { Day, usual_dates }
import ../../share/milestones { Milestone, Stage }
import ../../share/profile { Household, Profile, Province }
import ../../src/clock
import ../../src/diary { Details }
import ./fields { Field }
import ./layout { Shell }
import ./typed_text { RightToLeftNotices }

// A new diary's dates are guessed from `arrival`.
view DatesScreen(arrival: Day? = none) at "/dates" in Shell {
  live saved = await Server.diary.mine()
  live today = await Server.clock.today()
  var draft = Draft.of(@saved).preset((edit new) => {
    if @saved is none { suggest(edit new, arrival else @today, @today) }
  })

  <title>"Your move"</title>
  <hgroup>
    <h1>"Your move"</h1>
    <p>"Other movers see these once you share an entry. You can change them whenever plans do."</p>
  </hgroup>
  <form
    edits={edit @draft}
    key={1}
    on.submit={
      await Server.diary.save(form)
      toasts.show("Your dates are saved.", kind: :success)
      router.push("/")
    }
  >
    <div class="columns">
      <div class="card stack">
        <h2>"Milestones"</h2>
        <p class="muted">
          if @saved is none { "These dates are only a guess, so correct them. " }
          "Tick what has happened. For the rest, your best plan will do."
        </p>
        for milestone in Milestone.all {
          // allow(old-index): A milestone always has the same place in the list.
          <MilestoneFields
            milestone={milestone}
            date={edit @draft.dates[Int(milestone)]}
            stage={edit @draft.stage}
          />
        }
      </div>
      <ProfileFields profile={edit @draft.profile}/>
    </div>
    <RightToLeftNotices/>
    <drafts.Autosave name="dates"/>
    <footer>
      <button class="primary">
        if @saved is none { "Start my diary" } else { "Save" }
      </button>
      <button
        type="button"
        on.click={
          form.reset()
          router.push("/")
        }
      >
        "Cancel"
      </button>
    </footer>
  </form>
}

fn suggest(edit draft: Draft<Details?>, arrival: time.Date, today: time.Date) {
  dates = usual_dates(arrival)
  draft.stage.set(Stage.all[dates.count(date => date <= today)])
  draft.dates.set(dates)
}

// Ticking a milestone ticks the earlier ones too, and unticking it unticks the later ones.
view MilestoneFields(milestone: Milestone, edit date: Draft<Day>, edit stage: Draft<Stage>) {
  live has_happened = @stage.value() is some(reached) and reached.is_past(milestone)

  <div class="milestone stage-{milestone.stage_after().name}" class.reached={@has_happened}>
    <Field label={milestone.title} type="date" value={edit @date} required/>
    <label>
      <input
        type="checkbox"
        aria-label="{milestone.label} has happened"
        checked={@has_happened}
        on.change={@stage.set(
          if checked { milestone.stage_after() } else { milestone.stage_before() }
        )}
      />
      "Has happened"
    </label>
  </div>
}

view ProfileFields(edit profile: Draft<Profile>) {
  <div class="card stack">
    <h2>"About you"</h2>
    <Field label="Moving from" value={edit @profile.origin} placeholder="Manila" required/>
    <Field label="Moving to" value={edit @profile.city} placeholder="Toronto" required/>
    <label>
      "Province or territory"
      <select value={edit @profile.province} required>
        <option value="">"Choose one"</option>
        for province in Province.all {
          <option value={province.name}>{province.title}</option>
        }
      </select>
    </label>
    <label>
      "Who's moving"
      <select value={edit @profile.household} required>
        <option value="">"Choose one"</option>
        for household in Household.all {
          <option value={household.name}>{household.title}</option>
        }
      </select>
    </label>
  </div>
}
