// A tick only counts for the task that was showing when it was made.
import test_tabs { BrowserTab, css, wait }
import server/scenarios { kill, start, stored_rows, TestClient }
import ./entries
import ./main { play }
import ./todo_list
import ./todos
import ./support/diaries { as_seen, revise }
import ./support/fixtures { ann_cy_and_bo, write_fingerprints }
import ./support/lists { add_to_list, agenda, ticking, todos_of, write_todo }
import ./support/samples { sample_deadline }

const notice = "Its task has changed since you ticked it."

// This waits for any open screen to follow.
fn set_task(writer: TestClient, id: Text, task: Str) {
  revise(writer, id, it => { it.deadline = sample_deadline(task, 30) })
  wait(3s)
}

fn list_on(tab: BrowserTab) -> List<Text> { tab.texts(css(".tasks h2, .todo .task, .todo .note")) }

test "a to-do isn't done while its task differs from the one that was ticked"
    with scenarios, test_tabs {
  play(() => {
    (ann, cy, _) = ann_cy_and_bo()
    id = write_fingerprints(ann)
    add_to_list(cy, id)
    tab = cy.open_tab("/todo")
    tab.click("Give biometrics")
    set_task(ann, id, "give  BIOMÉTRICS")
    expect list_on(tab) == ["Done", "give BIOMÉTRICS"]

    set_task(ann, id, "Book the medical")
    expect list_on(tab) == ["Due soon", "Book the medical", notice]
    kill()
    start([])
    for (path, heading) in [("/", "On your list"), ("/todo", "Due soon")] {
      tab.visit(path)
      expect list_on(tab) == [heading, "Book the medical", notice]
      expect tab.texts(css(".todo .due")) == ["Due Mar 12, 2027"]
      expect not tab.is_checked("Book the medical")
    }

    set_task(ann, id, "Give biometrics")
    expect list_on(tab) == ["Done", "Give biometrics"]
    set_task(ann, id, "Book the medical")
    tab.click("Book the medical")
    expect list_on(tab) == ["Done", "Book the medical"]
  })
}

test "a tick counts while its advice is gone, and a stale screen's is for the task that it showed"
    with scenarios, test_tabs {
  play(() => {
    (ann, cy, _) = ann_cy_and_bo()
    id = write_fingerprints(ann)
    add_to_list(cy, id)
    tab = cy.open_tab("/todo")
    tab.click("Give biometrics")
    ann.send(Server.entries.withdraw(id))
    wait(3s)
    expect list_on(tab) == ["Done", "This advice is no longer available"]
    sent = cy.post_call(Server.todo_list.mine()).body
    set_task(ann, id, "Book the medical")
    expect cy.post_call(Server.todo_list.mine()).body == sent

    ann.send(Server.entries.share(as_seen(ann, id)))
    wait(3s)
    expect list_on(tab) == ["Due soon", "Book the medical", notice]
    tab.set_network(:offline)
    revise(ann, id, it => { it.deadline = sample_deadline("Order police checks", 30) })
    tab.click("Book the medical")
    tab.set_network(:ok)
    wait(10s)
    expect agenda(cy) == ["due_soon 2027-03-12 Order police checks"]
    expect list_on(tab) == ["Due soon", "Order police checks", notice]
    expect not tab.is_checked("Order police checks")
  })
}

test "a ticked task's words aren't saved with the list" with scenarios, test_tabs {
  play(() => {
    (ann, cy, _) = ann_cy_and_bo()
    add_to_list(cy, write_fingerprints(ann))
    _ = write_todo(cy, "Sell the car", 30)
    cy.open_tab("/todo").click("Give biometrics")
    saved = stored_rows("todo_lists").map(row => row.value).join("")
    expect saved.contains("Sell the car") and not saved.contains("biometrics")
  })
}

// ## Any history

// Those with one meaning differ only in what suggestions ignore.
table Wording | task: Str           | meaning: Int {
  plain       | "Give biometrics"   | 1
  shouted     | " give  BIOMÉTRICS" | 1
  stopped     | "Give biometrics."  | 2
  medical     | "Book the medical"  | 3
}

// The reader ticks and unticks on a screen that only changes when they `look`.
type Step = reword(Wording?) | withdraw | share | look | tick | untick | make_own
type Steps = List<Step> where it.size <= 14

type Tick = unticked | for_any | only_for(Wording)

test "a to-do is done just if it was ticked, and hasn't another task than was seen then" (
  steps: Steps,
  last: Wording,
) with scenarios {
  play(() => {
    (ann, cy, _) = ann_cy_and_bo()
    id = write_fingerprints(ann)
    add_to_list(cy, id)
    var wording: Wording? = :plain, is_shared = true, is_own = false, tick = Tick.unticked
    var screen = copy todos_of(cy)[0], seen = wording
    for step in [Step.tick] + steps + [Step.share, :reword(last)] {
      match step {
        :reword(new) => {
          wording = new
          revise(ann, id, it => {
            it.deadline = new.map(words => sample_deadline(words.task, 30))
          })
        }
        :withdraw => {
          is_shared = false
          ann.send(Server.entries.withdraw(id))
        }
        :share => {
          is_shared = true
          ann.send(Server.entries.share(as_seen(ann, id)))
        }
        :look => (screen, seen) = (copy todos_of(cy)[0], if is_shared { wording } else { none })
        :tick | :untick => {
          cy.send(ticking(screen, step is :tick))
          tick = if step is :untick {
            :unticked
          } else {
            seen.map(it => Tick.only_for(it)) else :for_any
          }
        }
        :make_own => if not is_own and (not is_shared or wording is none) {
          is_own = true
          cy.send(Server.todos.make_own(screen.id, "Call"))
        }
      }

      showing = if is_shared and not is_own { wording } else { none }
      has_changed = tick is :only_for(was) and showing is some(now) and was.meaning != now.meaning
      todo = copy todos_of(cy)[0]
      expect todo.group == if tick is :unticked or has_changed { :due_soon } else { :done }
      expect (todo.about is :advice(advice) and advice.has_changed_since_tick) == has_changed
    }
  })
}
