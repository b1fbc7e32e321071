// The steps under "Trying it" in README.md.
import test_tabs { BrowserTab, css, open_tab }
import server/scenarios { kill, move_clock, start }
import ../share/milestones { Milestone }
import ./main { play }
import ./support/forms { join_by_form }
import ./support/samples { days }

fn start_diary(tab: BrowserTab, name: Str, dates: Str, about: [Str]) {
  join_by_form(tab, name)
  tab.type("When do you arrive in Canada, or when did you?", "{days(dates)[3]}")
  tab.click("Continue")
  expect tab.is_checked("Settled has happened")
  for i, date in days(dates) { tab.type(Milestone.all[i].title, "{date}") }
  for i, field in ["Moving from", "Moving to", "Province or territory", "Who's moving"] {
    tab.type(field, about[i])
  }

  tab.click("Start my diary")
}

test "README.md's example lands on its day, whatever today's date is" with scenarios, test_tabs {
  days_later = each(0, 400, 9_000)
  play(() => {
    kill()
    move_clock(24h * days_later)
    start([])
    tab = open_tab("/")
    anns = "2023-01-05 2023-01-25 2023-03-06 2023-04-10 2023-05-02 2023-08-01"
    start_diary(tab, "Ann", anns, ["Lagos", "Calgary", "Alberta", "Moving alone"])
    tab.click("Write an entry")
    tab.type("Date", "2023-02-14")
    tab.type("Title", "Still waiting")
    tab.type("Your entry", "No news yet.")
    tab.click("Share with other movers")
    tab.click("Account menu")
    tab.click("Sign out")

    cys = "2023-01-10 2023-02-10 2023-05-21 2023-07-01 2023-08-01 2023-11-01"
    start_diary(tab, "Cy", cys, ["Manila", "Toronto", "Ontario", "With children"])
    tab.click("Timeline")
    tab.click(css("[role=tab]", showing: "Waiting for the permit"))
    expect tab.texts(css(".rail .date, .rail h3"))
      == ["Feb 10, 2023", "Apr 1, 2023", "Still waiting", "May 21, 2023"]
  })
}
