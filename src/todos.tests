import test_tabs { css }
import server/scenarios { kill, start, wait }
import ./clock
import ./diary
import ./main { play }
import ./todo_list
import ./support/accounts { joined, signed_in }
import ./support/diaries { mover, set_dates }
import ./support/fixtures { ann_cy_and_bo, bo_dates, cy_dates, write_todos_a_to_e }
import ./support/forms { fill_in }
import ./support/lists { agenda, todos_of, write_todo }
import ./support/samples { after_applying, at_the_limits, day, journey_of }

test "to-dos are grouped by due date, follow their milestones, and outlast a restart"
    with scenarios {
  play(() => {
    cy = mover("cy", cy_dates, :waiting)
    ids = write_todos_a_to_e(cy)
    expect agenda(cy) == [
      "overdue 2027-02-28 A", "due_soon 2027-03-01 B", "due_soon 2027-03-15 C",
      "due_soon ~2027-03-15 E", "later 2027-03-16 D",
    ]

    cy.send(Server.todos.set_done(ids[0], true, none))
    set_dates(cy, cy_dates.replace("07-01", "07-11"), :waiting)
    afterward: List<Text> = [
      "done 2027-02-28 A", "due_soon 2027-03-01 B", "due_soon 2027-03-15 C",
      "later 2027-03-16 D", "later ~2027-03-25 E",
    ]

    expect agenda(cy) == afterward
    kill()
    start([])
    expect agenda(cy) == afterward
  })
}

test "a to-do slips with a late milestone, until that's reached" with scenarios {
  play(() => {
    bo = mover("bo", bo_dates, :waiting)
    timing = Timing { days: 10, side: :after, milestone: :permit }
    _ = bo.send(Server.todos.write(Plan { task: "Book a flight", timing }))
    expect agenda(bo) == ["due_soon ~2027-03-12 Book a flight"]
    wait(24h)
    expect agenda(bo) == ["due_soon ~2027-03-13 Book a flight"]
    bo.send(Server.diary.reach(Seen.of(journey_of(bo_dates, :waiting)), day("2027-02-15")))
    expect agenda(bo) == ["overdue 2027-02-25 Book a flight"]
  })
}

test "on a milestone's planned day, its to-dos are a day late until it's reached" with scenarios {
  play(() => {
    dates = "2026-10-01 2026-11-01 2027-02-01 2027-03-01 2027-04-01 2027-07-01"
    flo = mover("flo", dates, :packing)
    for (task, days) in [("Pack", 1), ("Fly", 0)] {
      timing = Timing { days, side: :before, milestone: :arrival }
      _ = flo.send(Server.todos.write(Plan { task, timing }))
    }

    expect agenda(flo) == ["due_soon ~2027-03-01 Pack", "due_soon ~2027-03-02 Fly"]
    flo.send(Server.diary.reach(Seen.of(journey_of(dates, :packing)), day("2027-03-01")))
    expect agenda(flo) == ["overdue 2027-02-28 Pack", "due_soon 2027-03-01 Fly"]
  })
}

test "a to-do is overdue by its owner's own today" with scenarios {
  play(() => {
    cy = mover("cy", cy_dates, :waiting)
    _ = write_todo(cy, "A", 18)
    cy.send(Server.clock.set_utc_offset(-10 * 60))  // It's still February in Honolulu.
    expect agenda(cy) == ["due_soon 2027-02-28 A"]
  })
}

test "an edit keeps a to-do's tick and its turn, and a stale screen can't undo it" with scenarios {
  play(() => {
    cy = mover("cy", cy_dates, :waiting)
    (first, second) = (write_todo(cy, "A", 40), write_todo(cy, "B", 30))
    cy.send(Server.todos.set_done(first, true, none))
    change = Edit.of(
      Plan { task: "A", timing: after_applying(40) },
      Plan { task: "Z", timing: after_applying(30) },
    )
    _ = cy.send(Server.todos.update(first, change))
    expect agenda(cy) == ["done 2027-03-12 Z", "due_soon 2027-03-12 B"]

    stale = Edit.of(
      Plan { task: "A", timing: after_applying(40) },
      Plan { task: "A", timing: after_applying(1) },
    )
    expect cy.send(Server.todos.update(first, stale)) fails e and e.message.contains("changed")
    expect cy.send(Server.todos.remove(first, Seen.of(some("A")))) fails e
      and e.message.contains("changed")
    cy.send(Server.todos.set_done(first, false, none))
    cy.send(Server.todos.remove(second, Seen.of(some("B"))))
    expect agenda(cy) == ["due_soon 2027-03-12 Z"]
  })
}

test "a list needs dates, and holds 200 to-dos, done or not" with scenarios {
  play(() => {
    di = joined("di")
    expect write_todo(di, "A", 1) fails e and e.message == "Add your dates first."
    expect di.send(Server.todo_list.mine()) is none

    (_, cy, bo) = ann_cy_and_bo()
    ids = List.filled_by(200, i => write_todo(cy, "Task {i}", 30))
    for id in ids { cy.send(Server.todos.set_done(id, true, none)) }
    expect write_todo(cy, "Too many", 30) fails e
      and e.message == "A list holds up to 200 to-dos, done or not. Remove one to make room."
    expect todos_of(cy).map(todo => todo.id) == ids

    _ = write_todo(bo, "Pack", 30)
    cy.send(Server.todos.remove(ids[0], Seen.of(some("Task 0"))))
    _ = write_todo(cy, "One more", 30)
  })
}

test "someone else's to-do is answered for as one that doesn't exist, even to an admin"
    with scenarios {
  play(() => {
    (ann, cy, bo) = ann_cy_and_bo()
    (id, gone) = (write_todo(cy, "Pack", 30), write_todo(bo, "Pack", 30))
    bo.send(Server.todos.remove(gone, Seen.of(some("Pack"))))
    plan = Plan { task: "Pack", timing: after_applying(30) }
    for other in [ann, bo, signed_in("admin")] {
      answers = [copy id, copy gone].map(
        target => [
          other.post_call(Server.todos.set_done(target, true, none)),
          other.post_call(Server.todos.update(target, Edit.of(plan, Plan {
            ..plan,
            task: "Mine",
          }))),
          other.post_call(Server.todos.remove(target, Seen.of(some("Pack")))),
        ].map(reply => (reply.status(), copy reply.body))
      )

      expect answers[0] == answers[1] and answers[0].all(((status, _)) => status == 404)
    }

    expect agenda(cy) == ["due_soon 2027-03-12 Pack"]
  })
}

// ## Through the page

test "To do has each group's to-dos with their dates, and a tick moves one"
    with scenarios, test_tabs {
  play(() => {
    expect joined("di").open_tab("/todo").texts(css("h1")) == ["Start with your own move"]

    cy = mover("cy", cy_dates, :waiting)
    _ = write_todos_a_to_e(cy)
    tab = cy.open_tab("/")
    tab.click("To do")
    expect tab.texts(css(".tasks h2, .task"))
      == ["Overdue", "A", "Due soon", "B", "C", "E", "Later", "D"]
    expect tab.texts(css(".todo .due")) == [
      "Due Feb 28, 2027",
      "Due Mar 1, 2027",
      "Due Mar 15, 2027",
      "Due Mar 15, 2027 (estimated)",
      "Due Mar 16, 2027",
    ]

    tab.click("A")
    expect tab.texts(css(".tasks h2, .task"))
      == ["Due soon", "B", "C", "E", "Later", "D", "Done", "A"]
    expect tab.is_checked("A") and not tab.is_checked("B")
    tab.click("A")
    expect tab.texts(css(".group-overdue .task")) == ["A"]
  })
}

test "a mover writes, edits and removes a to-do" with scenarios, test_tabs {
  play(() => {
    tab = mover("cy", cy_dates, :waiting).open_tab("/todo")
    expect tab.count(css(".empty")) == 1 and tab.count(css(".tasks")) == 0
    tab.click("Write a to-do")
    fill_in(tab, "Sell the car", "14", side: "before", milestone: "arrival")
    tab.click("Save")
    expect tab.texts(css(".todo p")) == ["Due Jun 17, 2027 (estimated) · 14 days before arrival"]

    tab.click("Edit Sell the car")
    tab.type("Task", "Sell the bike")
    tab.type("Days", "1")
    tab.click("Save")
    expect tab.texts(css(".todo p")) == ["Due Jun 30, 2027 (estimated) · 1 day before arrival"]

    tab.click("Write a to-do")
    expect tab.value("Task") == ""
    tab.click("Cancel")
    tab.click("Remove Sell the bike")
    tab.click(css("dialog button", text: "Remove"))
    expect tab.count(css(".todo")) == 0
  })
}

test "a half-typed edit stays open if its to-do moves or goes" with scenarios, test_tabs {
  play(() => {
    cy = mover("cy", cy_dates, :waiting)
    id = write_todo(cy, "Pack", 30)
    tab = cy.open_tab("/todo")
    tab.click("Edit Pack")
    tab.type("Task", "Pack the b")
    cy.send(Server.todos.set_done(id, true, none))
    test_tabs.wait(2s)
    expect tab.count(css(".group-done")) == 1 and tab.value("Task") == "Pack the b"
    cy.send(Server.todos.remove(id, Seen.of(some("Pack"))))
    test_tabs.wait(2s)
    tab.click("Save")
    expect tab.is_visible("That to-do isn't on your list.") and tab.value("Task") == "Pack the b"
  })
}

test "a to-do's task and days have limits" with scenarios, test_tabs {
  ((task, days, refusal), side) = (each(at_the_limits()), each("before", "after"))
  play(() => {
    cy = mover("cy", cy_dates, :waiting)
    tab = cy.open_tab("/todo")
    tab.click("Write a to-do")
    fill_in(tab, task, days, side: side)
    tab.click("Save")
    if refusal is some(message) { expect tab.is_visible(message) }
    expect todos_of(cy).size == Int(refusal is none)

    // The server doesn't rely on the form.
    timing = "\{\"days\":{days},\"side\":\"{side}\",\"milestone\":\"application\"}"
    reply = cy.post("/_calls/todos/write", "\{\"plan\":\{\"task\":\"{task}\",\"timing\":{timing}}}")
    expect reply.status() == if refusal is none { 200 } else { 400 }
  })
}
