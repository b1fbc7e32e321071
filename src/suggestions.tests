import calls { Seen }
import test_tabs { css }
import server/scenarios { kill, start }
import ./entries
import ./main { play }
import ./todos
import ./support/accounts { joined, signed_in }
import ./support/diaries { mark, revise, write }
import ./support/fixtures { ann_cy_and_bo, write_deadlines_a_to_j, write_fingerprints }
import ./support/lists { add_to_list, agenda, suggested_to, todos_of }
import ./support/samples { sample_deadline }

test "near deadlines for the reader's province are suggested, until they're added or dismissed"
    with scenarios {
  play(() => {
    (ann, cy, bo) = ann_cy_and_bo()
    ids = write_deadlines_a_to_j(ann, bo)
    expect suggested_to(cy, it => it.deadline.task) == ["B", "D", "H", "F", "G", "I"]
    expect suggested_to(bo).is_empty() and joined("di").send(Server.suggestions.first(5)) is none

    cy.send(Server.suggestions.dismiss(ids["B"]))
    add_to_list(cy, ids["D"])
    cy.send(Server.todos.remove(todos_of(cy)[0].id, Seen.of(none)))
    revise(ann, ids["B"], it => { it.deadline = sample_deadline("B", 13) })
    kill()
    start([])
    expect suggested_to(cy, it => it.deadline.task) == ["H", "F", "G", "I"]

    for name in ["B", "C"] { add_to_list(cy, ids[name]) }
    expect agenda(cy) == ["overdue 2027-02-23 B", "due_soon 2027-03-02 C"]
  })
}

test "suggestions come from any stage, but not from the reader's own entries or hidden ones"
    with scenarios {
  play(() => {
    (ann, cy, _) = ann_cy_and_bo()
    for (date, task) in [("2026-09-01", "Settled"), ("2026-01-01", "Deciding")] {
      _ = write(ann, "Notes", date, deadline: sample_deadline(task, 30))
    }

    _ = write(cy, "Mine", deadline: sample_deadline("Own", 30))
    (withdrawn, marked) = (write_fingerprints(ann), write_fingerprints(ann))
    ann.send(Server.entries.withdraw(withdrawn))
    mark(signed_in("admin"), marked)
    expect suggested_to(cy, it => it.deadline.task) == ["Settled", "Deciding"]
    for id in [withdrawn, marked, "missing"] {
      expect cy.send(Server.suggestions.dismiss(id)) fails e
        and e.message == "That entry is no longer shared."
    }
  })
}

test "To do lists the suggestions, to read, add or dismiss" with scenarios, test_tabs {
  play(() => {
    (ann, cy, bo) = ann_cy_and_bo()
    _ = write_deadlines_a_to_j(ann, bo)
    tab = cy.open_tab("/todo")
    expect tab.texts(css(".suggestions .task")) == ["B", "D", "H", "F", "G", "I"]
    dates = tab.texts(css(".suggestions .due"))
    expect (dates[0], dates[5]) == ("Due Feb 22, 2027", "Due Mar 31, 2027")

    tab.click("Not for me: B")
    tab.click("Add to my list: H")
    expect tab.texts(css(".suggestions .task")) == ["D", "F", "G", "I"]
    expect tab.texts(css(".group-due_soon .task")) == ["H"]
    tab.click("Entry F")
    expect tab.is_visible("About Entry F.")
    expect bo.open_tab("/todo").count(css(".suggestions")) == 0
  })
}

test "To do shows fifty suggestions, and then more" with scenarios, test_tabs {
  play(() => {
    (ann, cy, _) = ann_cy_and_bo()
    for i in 0..104 {
      _ = write(ann, "Entry {i}", deadline: sample_deadline("Task {i / 2}", 30))
    }

    tab = cy.open_tab("/todo")
    expect tab.count(css(".suggestions li")) == 50
    tab.click("Show more (2 left)")
    expect tab.count(css(".suggestions li")) == 52 and tab.count(css(".suggestions > button")) == 0
  })
}
