// Filling in the forms that several files' tests go through.
import test_tabs { BrowserTab }
import server/scenarios { checkpoint }
import ./accounts { mailed_code }

pub fn join_by_form(tab: BrowserTab, name: Str) {
  tab.click("Create an account")
  tab.type("Email", "{name}@example.com")
  tab.type("Name", name)
  tab.type("Password", "a-password")
  since = checkpoint()
  tab.click("Join")
  tab.type("Code", mailed_code(name, since))
  tab.click("Join")
}

pub fn sign_in_by_form(tab: BrowserTab, name: Str, password: Str) {
  tab.type("Email", "{name}@example.com")
  tab.type("Password", password)
  tab.click("Sign in")
}

// Fills in the form for a deadline or a to-do.
pub fn fill_in(
  tab: BrowserTab,
  task: Str,
  days: Str,
  side: Str = "after",
  milestone: Str = "applying",
) {
  tab.type("Task", task)
  tab.type("Days", days)
  tab.type("Before or after", side)
  tab.type("Milestone", milestone)
}
