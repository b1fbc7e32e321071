import calls { Seen }
import test_tabs { css }
import server/scenarios { kill, start }
import ../share/deadlines { Task, Timing }
import ./entries
import ./main { play }
import ./todos { Plan }
import ./support/accounts { joined, signed_in }
import ./support/diaries { mark, mover, revise, set_dates, write }
import ./support/fixtures { ann_cy_and_bo, ann_dates, write_deadlines_a_to_j, write_fingerprints }
import ./support/lists { add_to_list, agenda, due_text, suggested_to, todos_of }
import ./support/samples { day, days, journey_of, sample_deadline }

test "near deadlines for the reader's province are suggested, until they're added or dismissed"
    with scenarios {
  play(() => {
    (ann, cy, bo) = ann_cy_and_bo()
    ids = write_deadlines_a_to_j(ann, bo)
    expect suggested_to(cy, it => it.deadline.task) == ["B", "D", "H", "F", "G", "I"]
    expect suggested_to(bo).is_empty() and joined("di").send(Server.suggestions.first(5)) is none

    cy.send(Server.suggestions.dismiss(ids["B"]))
    add_to_list(cy, ids["D"])
    cy.send(Server.todos.remove(todos_of(cy)[0].id, Seen.of(none)))
    revise(ann, ids["B"], it => { it.deadline = sample_deadline("B", 13) })
    kill()
    start([])
    expect suggested_to(cy, it => it.deadline.task) == ["H", "F", "G", "I"]

    for name in ["B", "C"] { add_to_list(cy, ids[name]) }
    expect agenda(cy) == ["overdue 2027-02-23 B", "due_soon 2027-03-02 C"]
  })
}

test "suggestions come from any stage, but not from the reader's own entries or hidden ones"
    with scenarios {
  play(() => {
    (ann, cy, _) = ann_cy_and_bo()
    for (date, task) in [("2026-09-01", "Settled"), ("2026-01-01", "Deciding")] {
      _ = write(ann, "Notes", date, deadline: sample_deadline(task, 30))
    }

    _ = write(cy, "Mine", deadline: sample_deadline("Own", 30))
    (withdrawn, marked) = (write_fingerprints(ann), write_fingerprints(ann))
    ann.send(Server.entries.withdraw(withdrawn))
    mark(signed_in("admin"), marked)
    expect suggested_to(cy, it => it.deadline.task) == ["Settled", "Deciding"]
    for id in [withdrawn, marked, "missing"] {
      expect cy.send(Server.suggestions.dismiss(id)) fails e
        and e.message == "That entry is no longer shared."
    }
  })
}

test "advice for before an overtaken plan is overdue or isn't suggested, until the plan is moved"
    with scenarios {
  play(() => {
    dates = "2026-08-01 2026-09-01 2026-11-01 2026-12-01 2027-01-01 2027-06-01"
    (ann, bo) = (mover("ann", ann_dates, :living), mover("bo", dates, :waiting))
    timing = Timing { days: 21, side: :before, milestone: :arrival }
    deadline = Deadline { task: "Book the shippers", timing, province: none }
    _ = write(ann, "Shipping", deadline: deadline)
    _ = bo.send(Server.todos.write(Plan { task: "Pack", timing: Timing { ..timing, days: 14 } }))
    expect suggested_to(bo).is_empty() and agenda(bo) == ["overdue ~2027-02-16 Pack"]

    bo.send(Server.diary.reach(Seen.of(journey_of(dates, :waiting)), day("2027-03-01")))
    reached = "2026-08-01 2026-09-01 2027-03-01"
    expect bo.send(Server.diary.mine())?.dates == days("{reached} 2027-03-01 2027-03-01 2027-06-01")

    set_dates(bo, "{reached} 2027-04-01 2027-05-01 2027-06-01", :packing)
    expect agenda(bo) == ["later ~2027-03-18 Pack"]
    expect suggested_to(bo, it => "{due_text(it.due)} {it.deadline.task}")
      == ["~2027-03-11 Book the shippers"]
  })
}

test "To do lists the suggestions, to read, add or dismiss" with scenarios, test_tabs {
  play(() => {
    (ann, cy, bo) = ann_cy_and_bo()
    _ = write_deadlines_a_to_j(ann, bo)
    tab = cy.open_tab("/todo")
    expect tab.texts(css(".suggestions .task")) == ["B", "D", "H", "F", "G", "I"]
    dates = tab.texts(css(".suggestions .due"))
    expect (dates[0], dates[5]) == ("Due Feb 22, 2027", "Due Mar 31, 2027")

    tab.click("Not for me: B")
    tab.click("Add to my list: H")
    expect tab.texts(css(".suggestions .task")) == ["D", "F", "G", "I"]
    expect tab.texts(css(".group-due_soon .task")) == ["H"]
    tab.click("Entry F")
    expect tab.is_visible("About Entry F.")
    expect bo.open_tab("/todo").count(css(".suggestions")) == 0
  })
}

test "To do shows fifty suggestions, and then more" with scenarios, test_tabs {
  play(() => {
    (ann, cy, _) = ann_cy_and_bo()
    for i in 0..104 {
      _ = write(ann, "Entry {i}", deadline: sample_deadline("Task {i / 2}", 30))
    }

    tab = cy.open_tab("/todo")
    expect tab.count(css(".suggestions li")) == 50
    tab.click("Show more (2 left)")
    expect tab.count(css(".suggestions li")) == 52 and tab.count(css(".suggestions > button")) == 0
  })
}
