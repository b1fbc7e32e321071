// A tick only counts for the task that was showing when it was made.
import test_tabs { BrowserTab, css, wait }
import server/scenarios { TestClient, kill, start }
import ./entries { as_seen }
import ./entry_deadlines { ann_cy_and_bo, deadline_of, fingerprints, set_deadline }
import ./main { play }
import ./todo_list { add }
import ./todos { agenda }

const notice = "Its task has changed since you ticked it."

// This waits for any open screen to follow.
fn set_task(writer: TestClient, id: Text, task: Str) {
  set_deadline(writer, id, deadline_of(task, 30))
  wait(3s)
}

fn list_on(tab: BrowserTab) -> List<Text> { tab.texts(css(".tasks h2, .todo .task, .todo .note")) }

test "a to-do isn't done while its task differs from the one that was ticked"
    with scenarios, test_tabs {
  play(() => {
    (ann, cy, _) = ann_cy_and_bo()
    id = fingerprints(ann)
    add(cy, id)
    tab = cy.open_tab("/todo")
    tab.click("Give biometrics")
    set_task(ann, id, "give  BIOMÉTRICS")
    expect list_on(tab) == ["Done", "give BIOMÉTRICS"]

    set_task(ann, id, "Book the medical")
    expect list_on(tab) == ["Due soon", "Book the medical", notice]
    kill()
    start([])
    for (path, heading) in [("/", "On your list"), ("/todo", "Due soon")] {
      tab.visit(path)
      expect list_on(tab) == [heading, "Book the medical", notice]
      expect tab.texts(css(".todo .due")) == ["Due Mar 12, 2027"]
      expect not tab.is_checked("Book the medical")
    }

    set_task(ann, id, "Give biometrics")
    expect list_on(tab) == ["Done", "Give biometrics"]
    set_task(ann, id, "Book the medical")
    tab.click("Book the medical")
    expect list_on(tab) == ["Done", "Book the medical"]
  })
}

test "a tick counts while its advice is gone, and a stale screen's is for the task that it showed"
    with scenarios, test_tabs {
  play(() => {
    (ann, cy, _) = ann_cy_and_bo()
    id = fingerprints(ann)
    add(cy, id)
    tab = cy.open_tab("/todo")
    tab.click("Give biometrics")
    ann.send(Server.entries.withdraw(id))
    wait(3s)
    expect list_on(tab) == ["Done", "This advice is no longer available"]
    sent = cy.post_call(Server.todo_list.mine()).body
    set_task(ann, id, "Book the medical")
    expect cy.post_call(Server.todo_list.mine()).body == sent

    ann.send(Server.entries.share(as_seen(ann, id)))
    wait(3s)
    expect list_on(tab) == ["Due soon", "Book the medical", notice]
    tab.set_network(:hold_streams)
    set_deadline(ann, id, deadline_of("Order police checks", 30))
    tab.click("Book the medical")
    expect agenda(cy) == ["due_soon 2027-03-12 Order police checks"]
    expect list_on(tab) == ["Due soon", "Order police checks", notice]
    expect not tab.is_checked("Order police checks")
  })
}
