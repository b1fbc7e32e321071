// Takes the place of any screen that needs the reader's own dates, until they have some.
import icons { Icon }
import router
import ../../share/journey { Day }
import ../../src/account
import ./fields { Field }

pub view StartDiary() {
  live is_staff = Server.account.is_staff()

  <div class="card stack start-diary">
    <Icon name={icons.plane_landing}/>
    <h1>"Start with your own move"</h1>
    <p class="muted">
      "Other people's diaries are stretched to fit your dates, so that each entry turns up when you need it. One rough date is enough to begin."
    </p>
    <form on.submit={suggest_dates(form)}>
      <Field
        label="When do you arrive in Canada, or when did you?"
        name="arrival"
        type="date"
        required
      />
      <button class="primary">"Continue"</button>
    </form>
    if @is_staff == true {
      <p class="muted">"Not moving yourself? " <a href="/review">"Go and review entries"</a> "."</p>
    }
  </div>
}

fn suggest_dates(arrival: Day) { router.push("/dates?arrival={arrival}") }
