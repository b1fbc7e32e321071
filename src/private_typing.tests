// Words that were typed into a private entry aren't published unawares, however they come back.
import test_tabs { BrowserTab, css, wait }
import server/scenarios { TestClient }
import ../share/writing { Writing }
import ./entries { as_seen }
import ./entry_deadlines { ann_cy_and_bo }
import ./main { play }
import ./samples { writing_of }
import ./single_entry

const secret = "My manager is why I left"

fn write_p(ann: TestClient) -> Text {
  ann.send(
    Server.entries.add(Writing { ..writing_of("2026-02-14", "P"), body: "Old words" }, false)
  )
}

fn read_by(reader: TestClient, id: Text) -> Text? {
  reader.send(Server.single_entry.open(id))?.card.writing.body
}

fn is_refused(tab: BrowserTab) -> Bool {
  tab.texts(css(".form-error")).any(message => message.contains("this has changed since you"))
}

test "private typing that comes back after the entry was shared takes a second Save"
    with scenarios, test_tabs {
  is_one_device = each(true, false)
  play(() => {
    (ann, cy, _) = ann_cy_and_bo()
    id = write_p(ann)
    tab = ann.open_tab("/diary/{id}")
    tab.type("Your entry", secret)
    if is_one_device {
      for target in ["My diary", "Share P", "Edit P"] { tab.click(target) }
    } else {
      ann.send(Server.entries.share(as_seen(ann, id)))
      tab.reload()
    }

    tab.click("Save")
    expect read_by(cy, id) == "Old words"
    expect is_refused(tab) and tab.value("Your entry") == secret
    tab.click("Save")
    expect read_by(cy, id) == secret

    tab.click("Edit P")
    tab.type("Your entry", "Third words")
    tab.reload()
    tab.click("Save")
    expect read_by(cy, id) == "Third words"
  })
}
