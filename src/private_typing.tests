// Words that were typed into a private entry aren't published unawares, however they come back.
import calls { Edit }
import test_tabs { BrowserTab, css, wait }
import server/scenarios { TestClient }
import ./entries
import ./main { play }
import ./single_entry
import ./support/diaries { as_seen, mover, revise, write }
import ./support/fixtures { ann_cy_and_bo, ann_dates }
import ./support/forms { fill_in }
import ./support/samples { sample_deadline }

const secret = "My manager is why I left"

fn read_by(reader: TestClient, id: Text) -> Text? {
  reader.send(Server.single_entry.open(id))?.card.writing.body
}

fn is_refused(tab: BrowserTab) -> Bool {
  tab.texts(css(".form-error")).any(message => message.contains("this has changed since you"))
}

test "private typing that comes back after the entry was shared takes a second Save"
    with scenarios, test_tabs {
  is_one_device = each(true, false)
  play(() => {
    (ann, cy, _) = ann_cy_and_bo()
    id = write(ann, "P", body: "Old words", is_shared: false)
    tab = ann.open_tab("/diary/{id}")
    tab.type("Your entry", secret)
    if is_one_device {
      for target in ["My diary", "Share P", "Edit P"] { tab.click(target) }
    } else {
      ann.send(Server.entries.share(as_seen(ann, id)))
      tab.reload()
    }

    tab.click("Save")
    expect read_by(cy, id) == "Old words"
    expect is_refused(tab) and tab.value("Your entry") == secret
    tab.click("Save")
    expect read_by(cy, id) == secret

    tab.click("Edit P")
    tab.type("Your entry", "Third words")
    tab.reload()
    tab.click("Save")
    expect read_by(cy, id) == "Third words"
  })
}

test "a warning is only for the draft that was refused" with scenarios, test_tabs {
  play(() => {
    (ann, cy, _) = ann_cy_and_bo()
    id = write(ann, "P", body: "Old words", is_shared: false)
    (first, second) = (ann.open_tab("/diary/{id}"), ann.open_tab("/diary/{id}"))
    first.type("Your entry", "Mild words")
    second.type("Your entry", secret)
    second.close()
    ann.send(Server.entries.share(as_seen(ann, id)))
    first.reload()
    first.click("Save")
    expect is_refused(first) and first.value("Your entry") == "Mild words"

    first.click("Continue here")
    first.click("Save")
    expect is_refused(first) and read_by(cy, id) == "Old words"
    first.click("Save")
    expect read_by(cy, id) == secret
  })
}

test "choosing between two devices' words isn't taken for choosing to share them"
    with scenarios, test_tabs {
  theirs = each("Fees", "رسوم VFS")  // A question that quotes Arabic is drawn by our own view.
  play(() => {
    (ann, cy, _) = ann_cy_and_bo()
    id = write(ann, "P", body: "Old words", is_shared: false)
    tab = ann.open_tab("/diary/{id}")
    tab.type("Title", secret)
    revise(ann, id, it => { it.title = theirs })
    ann.send(Server.entries.share(as_seen(ann, id)))
    tab.reload()
    tab.click("Save")
    expect tab.has_text(css("form [role=alert]"), theirs)
    tab.click("Keep mine")
    for title in [theirs, secret] {
      tab.click("Save")
      expect cy.send(Server.single_entry.open(id))?.card.writing.title == title
    }
  })
}

test "a change to any field of a private entry counts as private typing" with scenarios, test_tabs {
  (field, text) = each(
    ("Date", "2026-02-15"),
    ("Topic", "health"),
    ("Title", "Q"),
    ("It has a deadline", ""),
    ("Task", "Resign"),
    ("Days", "3"),
    ("Where it applies", "yukon"),
  )
  play(() => {
    ann = mover("ann", ann_dates, :living)
    id = write(ann, "P", deadline: sample_deadline("Pay", 1), is_shared: false)
    tab = ann.open_tab("/diary/{id}")
    if text.is_empty() { tab.click(field) } else { tab.type(field, text) }
    ann.send(Server.entries.share(as_seen(ann, id)))
    saved = ann.send(Server.entries.one(id))
    tab.reload()
    tab.click("Save")
    expect is_refused(tab) and ann.send(Server.entries.one(id)) == saved
  })
}

test "a private task that was folded away is still private when it's brought back"
    with scenarios, test_tabs {
  play(() => {
    ann = mover("ann", ann_dates, :living)
    id = write(ann, "P", body: "Old words", is_shared: false)
    tab = ann.open_tab("/diary/{id}")
    tab.click("It has a deadline")
    fill_in(tab, "Resign", "3")
    tab.click("It has a deadline")
    ann.send(Server.entries.share(as_seen(ann, id)))
    wait(2s)
    tab.click("It has a deadline")
    tab.reload()
    expect tab.value("Task") == "Resign"
    tab.click("Save")
    expect is_refused(tab) and ann.send(Server.entries.one(id)).writing.deadline is none
  })
}

// ## Any history

// Sharing and withdrawing are done on another device.
type Step = write | undo | share | withdraw | come_back(Way) | save | cancel
type Way = reload | link | back | new_tab
type Steps = List<Step> where it.size <= 10

data Model {
  saved: Text = "Old words",
  typed: Text = "Old words",
  is_shared: Bool = false,
  is_typed_in_private: Bool = false,

  // These two are about the screen that's open. Its last Save was refused while the entry was
  // shared, and the entry has been shared or withdrawn under it since any Save.
  is_warned: Bool = false,
  has_changed: Bool = false,
}

fn Model.reopen(edit self) { (@is_warned, @has_changed) = (false, false) }

fn Model.start_afresh(edit self) { (@typed, @is_typed_in_private) = (copy @saved, false) }

fn come_back(tab: BrowserTab, way: Way, ann: TestClient, id: Text) -> BrowserTab {
  match way {
    :reload => tab.reload()
    :link | :back => {
      tab.click("My diary")
      if way is :link { tab.click("Edit P") } else { tab.back() }
    }
    :new_tab => {
      tab.close()
      return ann.open_tab("/diary/{id}")
    }
  }

  tab
}

test "Save publishes private typing only after refusing it, and other typing at once" (
  steps: Steps,
  last_way: Way,
) with scenarios, test_tabs {
  set_time_limit(3m)
  play(() => {
    ann = mover("ann", ann_dates, :living)
    id = write(ann, "P", body: "Old words", is_shared: false)
    var tab = ann.open_tab("/diary/{id}"), model = Model {}
    first: List<Step> = [:write]
    last: List<Step> = [:share, :come_back(last_way), :save, :save]
    for i, step in first + steps + last {
      match step {
        :write => {
          model.typed = "Words {i}"
          tab.type("Your entry", model.typed)
          if not model.is_shared { (model.is_typed_in_private, model.is_warned) = (true, false) }
        }
        :undo => {
          model.start_afresh()
          tab.type("Your entry", model.typed)
        }
        :share | :withdraw => if model.is_shared != (step is :share) {
          if model.is_shared {
            ann.send(Server.entries.withdraw(id))
          } else {
            ann.send(Server.entries.share(as_seen(ann, id)))
          }

          wait(2s)
          (model.is_shared, model.has_changed) = (step is :share, true)
        }
        :come_back(way) => {
          tab = come_back(tab, way, ann, id)
          model.reopen()
        }
        :save => {
          is_unwarned = model.is_shared and model.is_typed_in_private and not model.is_warned
          tab.click("Save")
          expect is_refused(tab) == (is_unwarned or model.has_changed)
          if is_refused(tab) {
            (model.is_warned, model.has_changed) = (model.is_shared, false)
          } else {
            model.saved = copy model.typed
            model.start_afresh()
            model.reopen()
            tab.click("Edit P")
          }
        }
        :cancel => {
          tab.click("Cancel")
          tab.click("Edit P")
          model.start_afresh()
          model.reopen()
        }
      }

      expect ann.send(Server.entries.one(id)).writing.body == model.saved
      expect tab.value("Your entry") == model.typed
    }
  })
}
