// A browser may be shared, so nothing that someone typed stays in it once they've gone.
import test_tabs { BrowserTab, css, TabStorageArea, wait }
import server/scenarios { checkpoint }
import ./main { play }
import ./people
import ./support/accounts { invited, mailed_code, signed_in }
import ./support/diaries { mover, set_dates, write }
import ./support/fixtures { ann_dates }
import ./support/forms { sign_in_by_form }

fn stored_text(tab: BrowserTab) -> Text {
  TabStorageArea.all
    .flat_map(area => tab.stored_keys(area).filter_map(key => tab.stored(area, key)))
    .join("\n")
}

fn sign_out(tab: BrowserTab) {
  tab.click("Account menu")
  tab.click(css("[role=menuitem]", text: "Sign out"))
}

const warning = "Your unsaved drafts will be lost."

test "Sign out warns of unsaved drafts, and then erases them" with scenarios, test_tabs {
  play(() => {
    ann = mover("ann", ann_dates, :living)
    id = write(ann, "Homesick", is_shared: false)
    typing: List<(Href, Text, Text)> = [
      ("/diary/{id}", "Your entry", "About Homesick. And lonely."),
      ("/write", "Title", "Snowed in"),
      ("/dates", "Moving from", "Ibadan"),
    ]

    tab = ann.open_tab("/")
    for (path, field, text) in typing {
      tab.visit(path)
      tab.type(field, text)
    }

    sign_out(tab)
    expect tab.is_visible(warning)
    tab.click("Stay signed in")
    for is_reloaded in [false, true] {
      if is_reloaded { tab.reload() }
      expect tab.value("Moving from") == "Ibadan"
    }

    for (path, field, text) in typing {
      tab.visit(path)
      expect tab.value(field) == text and stored_text(tab).contains(text)
    }

    sign_out(tab)
    tab.click(css("dialog button", text: "Sign out"))
    sign_in_by_form(tab, "ann", "a-password")  // A tab only reads its own account's storage.
    for word in ["Homesick", "lonely", "Snowed", "Lagos", "Ibadan"] {
      expect not stored_text(tab).contains(word)
    }

    for (path, field, text) in typing {
      tab.visit(path)
      expect tab.value(field) != text
    }

    sign_out(tab)
    expect tab.is_visible("Sign in")
  })
}

test "Sign out asks nothing once typing has been saved, canceled or undone"
    with scenarios, test_tabs {
  ending = each("Save", "Cancel", "undo")
  play(() => {
    ann = mover("ann", ann_dates, :living)
    tab = ann.open_tab("/diary/{write(ann, "Homesick", is_shared: false)}")
    tab.type("Title", "Lonely")
    if ending == "undo" { tab.type("Title", "Homesick") } else { tab.click(ending) }
    sign_out(tab)
    expect tab.is_visible("Sign in")
  })
}

// ## Every form, and every way to leave

// In the last two her session has ended, and someone else signs in.
type Leaving = by_menu | by_account_screen | for_an_invitee | over_her_screen | after_a_reload

test "whichever way someone leaves, the browser keeps nothing from any of their forms"
    with scenarios, test_tabs {
  set_time_limit(2m)
  leaving = each(Leaving.all)
  play(() => {
    ((ann, ann_id), admin) = (invited("ann", :coordinator), signed_in("admin"))
    set_dates(ann, ann_dates, :living)
    own = write(ann, "secret", is_shared: false)
    bos = write(mover("bo", ann_dates, :living), "Fees")
    forms: List<(Href, Text?, Text)> = [
      ("/diary/{own}", none, "Your entry"),
      ("/write", none, "Your entry"),
      ("/dates", none, "Moving from"),
      ("/account", none, "Name"),
      ("/people", none, "Their name"),
      ("/review/{bos}", none, css("textarea")),
      ("/entries/{bos}", "Report Fees as out of date", "What's changed?"),
      ("/todo", "Write a to-do", "Task"),
    ]

    // Each form has a tab, which stays open if it's the first and is closed otherwise.
    tab = ann.open_tab("/")
    for i, (path, button, field) in forms {
      other = ann.open_tab(path)
      if button is some(label) { other.click(label) }
      other.type(field, "A secret")
      if i > 0 { other.close() }
    }

    expect stored_text(tab).contains("A secret")
    match leaving {
      :by_menu => sign_out(tab)
      :by_account_screen => {
        tab.visit("/account")
        tab.click(css("main button", text: "Sign out"))
      }
      :for_an_invitee => {
        since = checkpoint()
        admin.send(Server.people.invite("Di", "di@example.com", :mover))
        tab.visit("/reset#{mailed_code("di", since)}")
        tab.type("Password", "a-password")
        tab.click("Set password")
        tab.click("Sign in with it")
      }
      :over_her_screen | :after_a_reload => {
        for is_disabled in [true, false] {
          admin.send(Server.people.set_disabled(ann_id, is_disabled))
        }

        wait(1m)
        if leaving is :after_a_reload { tab.reload() }
        sign_in_by_form(tab, "bo", "a-password")
        sign_out(tab)
      }
    }

    is_asked = tab.is_visible(warning)
    if is_asked { tab.click(css("dialog button", text: "Sign out")) }
    sign_in_by_form(tab, "ann", "a-password")
    expect tab.is_visible("Account menu") and not stored_text(tab).contains("secret")
    expect is_asked == (leaving is :by_menu | :by_account_screen | :for_an_invitee)
  })
}
