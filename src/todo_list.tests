// To-dos that come from entries, and what happens to them when the advice changes.
import calls { Edit, Seen }
import test_tabs { css, wait }
import server/scenarios { TestClient }
import ../share/deadlines { Deadline }
import ./entries
import ./main { play }
import ./review
import ./todos { Plan }
import ./support/accounts { id_of, signed_in }
import ./support/diaries { as_seen, case_seen_by, mark, revise, set_dates, write }
import ./support/fixtures { ann_cy_and_bo, ann_dates, write_fingerprints }
import ./support/lists { add_to_list, agenda, deadline_seen_by, ticking, todos_of, write_todo }
import ./support/samples { after_applying, sample_deadline }

fn first_id(who: TestClient) -> Text { copy todos_of(who)[0].id }

test "a deadline is on a list once, and its writer's dates don't move it" with scenarios {
  play(() => {
    (ann, cy, _) = ann_cy_and_bo()
    id = write_fingerprints(ann)
    add_to_list(cy, id)
    add_to_list(cy, id)
    set_dates(ann, ann_dates.replace("03-06", "02-24"), :living)
    expect agenda(cy) == ["due_soon 2027-03-12 Give biometrics"]

    // Adding it again neither unticks it nor takes a new date, until it has been removed.
    cy.send(ticking(todos_of(cy)[0]))
    revise(ann, id, it => { it.deadline = sample_deadline("Give biometrics", 25) })
    add_to_list(cy, id)
    expect agenda(cy) == ["done 2027-03-12 Give biometrics, or 2027-03-07"]
    cy.send(Server.todos.remove(first_id(cy), Seen.of(none)))
    add_to_list(cy, id)
    expect agenda(cy) == ["due_soon 2027-03-07 Give biometrics"]
  })
}

test "a to-do has its entry's present task, and only offers its new date" with scenarios {
  play(() => {
    (ann, cy, bo) = ann_cy_and_bo()
    id = write_fingerprints(ann)
    seen_by_bo = deadline_seen_by(bo, id)
    add_to_list(cy, id)
    revise(ann, id, it => { it.deadline = sample_deadline("Book biometrics", 25) })
    expect agenda(cy) == ["due_soon 2027-03-12 Book biometrics, or 2027-03-07"]

    todo = first_id(cy)
    cy.send(ticking(todos_of(cy)[0]))
    expect cy.send(Server.todos.take_new_date(todo, Seen.of(after_applying(26)))) fails e
      and e.message.contains("changed")
    cy.send(Server.todos.take_new_date(todo, Seen.of(after_applying(25))))
    expect agenda(cy) == ["done 2027-03-07 Book biometrics"]

    expect bo.send(Server.todos.add(id, seen_by_bo)) fails e and e.message.contains("changed")
    expect agenda(bo).is_empty()
  })
}

test "a new milestone is offered even on the same date, but a new side of no days isn't"
    with scenarios {
  play(() => {
    (ann, cy, _) = ann_cy_and_bo()
    id = write(ann, "Fees", deadline: sample_deadline("Pay", 0))
    add_to_list(cy, id)
    for (timing, offer) in [
      (Timing { days: 0, side: :before, milestone: :application }, Text("")),
      (Timing { days: 31, side: :after, milestone: :offer }, ", or 2027-02-10"),
    ] {
      revise(ann, id, it => {
        it.deadline = Deadline { task: "Pay", timing, province: :yukon }
      })

      expect agenda(cy) == ["overdue 2027-02-10 Pay{offer}"]
    }
  })
}

test "a to-do is the same whyever its advice has gone, and has it back if it returns"
    with scenarios {
  play(() => {
    ((ann, cy, _), admin) = (ann_cy_and_bo(), signed_in("admin"))
    id = write_fingerprints(ann)
    add_to_list(cy, id)
    ann.send(Server.entries.withdraw(id))
    revise(ann, id, it => { it.deadline = sample_deadline("Give biometrics", 5) })
    expect agenda(cy) == ["due_soon 2027-03-12 (unavailable)"]
    while_withdrawn = all_that_shows(cy, id)

    ann.send(Server.entries.share(as_seen(ann, id)))
    expect agenda(cy) == ["due_soon 2027-03-12 Give biometrics, or 2027-02-15"]
    mark(admin, id)
    expect all_that_shows(cy, id) == while_withdrawn

    admin.send(Server.review.mark_current(case_seen_by(admin, id)))
    revise(ann, id, it => { it.deadline = none })
    expect all_that_shows(cy, id)[..3] == while_withdrawn[..3]

    ann.send(Server.entries.delete(as_seen(ann, id)))
    expect all_that_shows(cy, id) == while_withdrawn
    cy.send(Server.todos.make_own(first_id(cy), "Call the visa office"))
    expect agenda(cy) == ["due_soon 2027-03-12 Call the visa office"]
  })
}

// The replies about a list, and then those to guesses at an entry's deadline.
fn all_that_shows(who: TestClient, entry_id: Text) -> List<(Int, Text)> {
  [
    who.post_call(Server.todo_list.mine()),
    who.post_call(Server.todo_list.added_entries()),
    who.post_call(Server.todos.take_new_date(first_id(who), Seen.of(after_applying(5)))),
    who.post_call(Server.todos.add(entry_id, Seen.of(sample_deadline("Give biometrics", 5)))),
    who.post_call(Server.todos.add(entry_id, Seen.of(sample_deadline("Give biometrics", 6)))),
  ].map(reply => (Int(reply.status()), copy reply.body))
}

test "a to-do only takes one's own words while its advice is gone, and then keeps them"
    with scenarios {
  play(() => {
    (ann, cy, _) = ann_cy_and_bo()
    id = write_fingerprints(ann)
    add_to_list(cy, id)
    todo = first_id(cy)
    plan = Plan { task: "Give biometrics", timing: after_applying(30) }
    expect cy.send(Server.todos.update(todo, Edit.of(plan, Plan { ..plan, task: "Mine" }))) fails e
      and e.kind is :invalid
    expect cy.send(Server.todos.make_own(todo, "Mine")) fails e
      and e.message.contains("available again")

    cy.send(ticking(todos_of(cy)[0]))
    ann.send(Server.entries.withdraw(id))
    cy.send(Server.todos.make_own(todo, "Call"))
    expect cy.send(Server.todos.make_own(todo, "Stale")) fails e and e.message.contains("already")
    revise(ann, id, it => { it.deadline = sample_deadline("Book biometrics", 25) })
    ann.send(Server.entries.share(as_seen(ann, id)))
    expect agenda(cy) == ["done 2027-03-12 Call"]
  })
}

test "one's own private or outdated entry can be added, and stays available" with scenarios {
  play(() => {
    (ann, cy, _) = ann_cy_and_bo()
    (private, marked) = (
      write(ann, "Fees", deadline: sample_deadline("Pay", 1), is_shared: false),
      write_fingerprints(ann),
    )
    mark(signed_in("admin"), marked)
    for id in [copy private, copy marked] { add_to_list(ann, id) }
    expect agenda(ann) == ["overdue 2026-01-26 Pay", "overdue 2026-02-24 Give biometrics"]
    expect cy.send(Server.todos.add(private, Seen.of(sample_deadline("Pay", 1)))) fails e
      and e.kind is :not_found
  })
}

test "a full list takes no more deadlines" with scenarios {
  play(() => {
    (ann, cy, _) = ann_cy_and_bo()
    (first, second) = (write_fingerprints(ann), write_fingerprints(ann))
    add_to_list(cy, first)
    for i in 1..200 { _ = write_todo(cy, "Task {i}", 30) }
    expect add_to_list(cy, second) fails e and e.message.contains("up to 200")
    add_to_list(cy, first)
  })
}

// ## Through the page

test "a deadline can be added from any card, which then says so" with scenarios, test_tabs {
  screen = each("/", "/timeline", "/movers", "/entries", "/diary")
  play(() => {
    (ann, cy, _) = ann_cy_and_bo()
    id = write(
      ann,
      "Fingerprints",
      deadline: sample_deadline("Give biometrics", 30, province: :ontario),
    )
    tab = match screen {
      "/" => cy.open_tab("/")
      "/timeline" => cy.open_tab("/timeline")
      "/movers" => cy.open_tab("/movers/{id_of(signed_in("admin"), "ann")}")
      "/entries" => cy.open_tab("/entries/{id}")
      else => ann.open_tab("/diary")
    }

    tab.click("Add to my list: Give biometrics")
    expect tab.texts(css(".deadline button, .deadline a")) == ["On your list"]
    tab.click("On your list")
    expect tab.texts(css(".todo .task, .source")) == ["Give biometrics", "Fingerprints · ann"]
    tab.click("Fingerprints")
    expect tab.is_visible("About Fingerprints.")
  })
}

test "a deadline that changes under the reader's eyes takes a second press"
    with scenarios, test_tabs {
  play(() => {
    (ann, cy, _) = ann_cy_and_bo()
    id = write_fingerprints(ann)
    tab = cy.open_tab("/timeline")
    revise(ann, id, it => { it.deadline = sample_deadline("Give biometrics", 25) })
    wait(2s)
    tab.click("Add to my list: Give biometrics")
    expect agenda(cy).is_empty()
    tab.click("Add to my list: Give biometrics")
    expect agenda(cy) == ["due_soon 2027-03-07 Give biometrics"]
  })
}

test "an open list offers the new date, and then says that the advice has gone"
    with scenarios, test_tabs {
  play(() => {
    (ann, cy, _) = ann_cy_and_bo()
    id = write_fingerprints(ann)
    add_to_list(cy, id)
    tab = cy.open_tab("/todo")
    revise(ann, id, it => { it.deadline = sample_deadline("Book biometrics", 25) })
    wait(2s)
    expect tab.texts(css(".todo .task, .todo .due, .offer p")) == [
      "Book biometrics",
      "Due Mar 12, 2027",
      "The writer has changed this deadline. It's now 25 days after applying.",
    ]

    tab.click("Book biometrics")
    tab.click("Move to Mar 7, 2027")
    expect tab.texts(css(".group-done .due")) == ["Due Mar 7, 2027"]
      and tab.count(css(".offer")) == 0

    ann.send(Server.entries.withdraw(id))
    wait(2s)
    expect tab.texts(css(".group-done .task, .group-done p"))
      == ["This advice is no longer available", "Due Mar 7, 2027 · 25 days after applying"]
    tab.click(css("button[aria-label='Give it a task']"))
    tab.type("Task", "Call the visa office")
    tab.click("Save")
    expect agenda(cy) == ["done 2027-03-07 Call the visa office"] and tab.count(css("dialog")) == 0
  })
}
