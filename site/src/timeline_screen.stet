// Everyone's entries on the reader's own dates, a stage at a time.
import icons { Icon }
import locale
import time
import extra/data_table/pagination { Pagination }
import widgets/tabs
import ../../share/journey { Journey }
import ../../share/milestones { Milestone, Stage }
import ../../share/writing { Topic }
import ../../src/timeline { Filter, StagePage }
import ./entry_card { EntryCard }
import ./layout { Shell }
import ./start_diary { StartDiary }

view TimelineScreen(
  edit stage: Stage? = none,
  edit search: Text = "",
  edit topic: Topic? = none,
  edit only_my_province: Bool = false,
  edit only_thanked: Bool = false,
  edit page: Int? = none,
) at "/timeline" in Shell {
  live found = await Server.timeline.stage_page(
    @stage,
    Filter {
      search: @search,
      topic: @topic,
      only_my_province: @only_my_province,
      only_thanked: @only_thanked,
    },
    @page,
  )

  <title>"Timeline"</title>
  if @found is some(found) {
    <header>
      <hgroup>
        <h1>"Your timeline"</h1>
        <p>"Everyone's entries, stretched to fit your own dates."</p>
      </hgroup>
      if found.cards_before_today is some(count) and count > 0 {
        <button on.click={Window.scroll_into_view("today")}>
          <Icon name={icons.arrow_down}/>"Jump to today"
        </button>
      }
    </header>
    <div class="row filters" on.input={@page = none}>
      <input type="search" aria-label="Search" placeholder="Search entries" value={edit @search}/>
      <select aria-label="Topic" value={edit @topic}>
        <option value="">"Every topic"</option>
        for choice in Topic.all {
          <option value={choice.name}>{choice.title}</option>
        }
      </select>
      <label><input type="checkbox" checked={edit @only_my_province}/>"Only my province"</label>
      <label>
        <input type="checkbox" checked={edit @only_thanked}/>"Only those that helped me"
      </label>
    </div>
    <tabs.Tabs
      id="stages"
      class="stage-tabs"
      aria-label="Stages"
      items={Stage.all}
      selected={found.stage}
      on.select={(@stage, @page) = (some(value), none)}
    >
      view label(choice) {
        <span class="stage-tab stage-{choice.name}">
          <span>{choice.title}</span>
          <small>
            {found.counts[Int(choice)].with_noun("entry", "entries")}
            if choice == found.progress.journey.stage { <b>" · now"</b> }
          </small>
        </span>
      }
    </tabs.Tabs>
    <tabs.Panel id="stages"><Rail found={found}/></tabs.Panel>
    if found.page_count > 1 {
      <Pagination
        page={found.page}
        page_count={found.page_count}
        on.change={
          @page = value
          Window.scroll_into_view("stages")
        }
      />
    }
  } else {
    <StartDiary/>
  }
}

// One stage's entries, between the milestones at its ends.
view Rail(found: StagePage) {
  live journey = found.progress.journey
  live today = found.progress.today

  <ol class="rail stage-{found.stage.name}">
    if found.page == 1 and found.stage.first_milestone() is some(milestone) {
      <MilestoneStop milestone={milestone} journey={@journey} today={@today}/>
    }
    for i, card in found.cards {
      if found.cards_before_today == i { <TodayStop today={@today}/> }
      <li>
        <RailDate date={card.your_date} today={@today}/>
        <EntryCard card={card} reader={found.progress}/>
      </li>
    }
    if found.cards_before_today == found.cards.size { <TodayStop today={@today}/> }
    if found.cards.is_empty() {
      <li class="gap">
        <p class="empty">
          "No entries here. Try another stage or fewer filters, or write the first."
        </p>
      </li>
    }
    if found.page == found.page_count and found.stage.next_milestone() is some(milestone) {
      <MilestoneStop milestone={milestone} journey={@journey} today={@today}/>
    }
  </ol>
}

view MilestoneStop(milestone: Milestone, journey: Journey, today: time.Date) {
  live date = journey.date_of(milestone)

  <li class="milestone">
    <RailDate date={@date} today={today}/>
    <h2>
      {milestone.title}
      if not journey.stage.is_past(milestone) {
        if @date < today {
          <span class="badge warning">"Overdue"</span>
        } else {
          <span class="badge">"Planned"</span>
        }
      }
    </h2>
  </li>
}

view TodayStop(today: time.Date) {
  <li id="today" class="today">
    <RailDate date={today} today={today}/><strong>"You are here"</strong>
  </li>
}

view RailDate(date: time.Date, today: time.Date) {
  <span class="date">
    {locale.date(date, if date.year == today.year { :month_and_day } else { :medium })}
  </span>
}
