// A browser may be shared, so nothing that someone typed stays in it once they've gone.
import test_tabs { BrowserTab, css, TabStorageArea }
import server/scenarios
import ./account { sign_in_by_form }
import ./diary { mover }
import ./entries { write }
import ./entry_deadlines { ann_reached }
import ./main { play }

fn stored_text(tab: BrowserTab) -> Text {
  TabStorageArea.all
    .flat_map(area => tab.stored_keys(area).filter_map(key => tab.stored(area, key)))
    .join("\n")
}

fn sign_out(tab: BrowserTab) {
  tab.click("Account menu")
  tab.click(css("[role=menuitem]", text: "Sign out"))
}

const warning = "Your unsaved drafts will be lost."

test "Sign out warns of unsaved drafts, and then erases them" with scenarios, test_tabs {
  play(() => {
    ann = mover("ann", ann_reached, :living)
    id = write(ann, "2026-02-14", "Homesick", is_shared: false)
    typing: List<(Href, Text, Text)> = [
      ("/diary/{id}", "Your entry", "About Homesick. And lonely."),
      ("/write", "Title", "Snowed in"),
      ("/dates", "Moving from", "Ibadan"),
    ]

    tab = ann.open_tab("/")
    for (path, field, text) in typing {
      tab.visit(path)
      tab.type(field, text)
    }

    sign_out(tab)
    expect tab.is_visible(warning)
    tab.click("Stay signed in")
    for is_reloaded in [false, true] {
      if is_reloaded { tab.reload() }
      expect tab.value("Moving from") == "Ibadan"
    }

    for (path, field, text) in typing {
      tab.visit(path)
      expect tab.value(field) == text and stored_text(tab).contains(text)
    }

    sign_out(tab)
    tab.click(css("dialog button", text: "Sign out"))
    sign_in_by_form(tab, "ann", "a-password")  // A tab only reads its own account's storage.
    for word in ["Homesick", "lonely", "Snowed", "Lagos", "Ibadan"] {
      expect not stored_text(tab).contains(word)
    }

    for (path, field, text) in typing {
      tab.visit(path)
      expect tab.value(field) != text
    }

    sign_out(tab)
    expect tab.is_visible("Sign in")
  })
}
