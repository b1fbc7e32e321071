// Deadlines that several people have written are suggested once.
import calls { Seen }
import test_tabs { css }
import server/scenarios { kill, start, TestClient }
import ../share/deadlines { Deadline, Side, Task, Timing }
import ./entries
import ./main { play }
import ./responses
import ./review
import ./suggestions
import ./timeline { Filter }
import ./todos
import ./support/accounts { signed_in }
import ./support/diaries { as_seen, case_seen_by, mark, mover, revise, set_dates, write }
import ./support/fixtures { ann_dates, cy_dates }
import ./support/lists { add_to_list, agenda, due_text, suggested_to, todos_of, write_todo }
import ./support/samples { after_applying, sample_deadline }

// Ann, Di and Ed have finished their moves, and Cy is waiting for a permit.
fn ann_di_ed_and_cy() -> (TestClient, TestClient, TestClient, TestClient) {
  (
    mover("ann", ann_dates, :living),
    mover("di", ann_dates, :living),
    mover("ed", ann_dates, :living),
    mover("cy", cy_dates, :waiting),
  )
}

// A, B and C are the same. This returns their ids and D's.
fn write_three_alike_and_one_other(
  ann: TestClient,
  di: TestClient,
  ed: TestClient,
) -> (Text, Text, Text, Text) {
  (
    write(ann, "A", deadline: sample_deadline("Give biometrics", 30)),
    write(di, "B", deadline: sample_deadline(" give  BIOMÉTRICS", 30, province: :alberta)),
    write(ed, "C", deadline: sample_deadline("Give biometrics", 30)),
    write(ed, "D", deadline: sample_deadline("Book the medical", 30)),
  )
}

fn timeline_titles(who: TestClient) -> List<Text> {
  page = who.send(Server.timeline.stage_page(:waiting, Filter {}, none)) else panic("no diary")
  page.cards.map(card => Text(card.writing.title))
}

test "of several that are the same, only the first is suggested, in its own place" with scenarios {
  play(() => {
    (ann, di, ed, cy) = ann_di_ed_and_cy()
    (_, _, c, d) = write_three_alike_and_one_other(ann, di, ed)
    expect suggested_to(cy) == ["A", "D"]
      and suggested_to(cy, it => due_text(it.due)) == ["2027-03-12", "2027-03-12"]
    expect timeline_titles(cy) == ["A", "B", "C", "D"]

    ann.send(Server.responses.set_helped(c, true))
    expect suggested_to(cy) == ["C", "D"] and timeline_titles(cy) == ["A", "B", "C", "D"]

    for who in [ann, di] { who.send(Server.responses.set_helped(d, true)) }
    expect suggested_to(cy) == ["D", "C"] and timeline_titles(cy) == ["A", "B", "C", "D"]
  })
}

test "other words, days or milestones make a different deadline, even on the same date"
    with scenarios {
  play(() => {
    (ann, di, ed, cy) = ann_di_ed_and_cy()
    before_permit = Timing { days: 70, side: :before, milestone: :permit }
    _ = write(ann, "P", deadline: sample_deadline("Give biometrics", 30))
    _ = write(ann, "Q", deadline: sample_deadline("Give biometrics", 31))
    _ = write(ann, "R", deadline: sample_deadline("Give your biometrics", 30))
    _ = write(ann, "S", deadline: Deadline {
      task: "Give biometrics",
      timing: before_permit,
      province: none,
    })

    expect suggested_to(cy) == ["P", "R", "S", "Q"]
    expect suggested_to(cy, it => due_text(it.due))
      == ["2027-03-12", "2027-03-12", "~2027-03-12", "2027-03-13"]

    set_dates(cy, cy_dates.replace("05-21", "03-20"), :waiting)
    for (writer, title, side) in [(di, "Di's", Side.before), (ed, "Ed's", Side.after)] {
      timing = Timing { days: 0, side, milestone: :permit }
      _ = write(writer, title, deadline: Deadline {
        task: "Print the letter",
        timing,
        province: none,
      })
    }

    expect suggested_to(cy) == ["P", "R", "Q", "Di's"]
      and suggested_to(cy, it => due_text(it.due))[3] == "~2027-03-20"
  })
}

// ## What's been added, dismissed or listed

test "once a deadline is added or dismissed, none that's the same is suggested" with scenarios {
  play(() => {
    (ann, di, ed, cy) = ann_di_ed_and_cy()
    (a, _, _, d) = write_three_alike_and_one_other(ann, di, ed)
    add_to_list(cy, a)
    expect suggested_to(cy) == ["D"]
    _ = write(di, "E", deadline: sample_deadline("Give biometrics", 30))
    expect suggested_to(cy) == ["D"]
    cy.send(Server.todos.remove(todos_of(cy)[0].id, Seen.of(none)))
    expect suggested_to(cy) == ["D"]

    cy.send(Server.suggestions.dismiss(d))
    _ = write(ann, "F", deadline: sample_deadline("Book the medical", 30))
    expect suggested_to(cy).is_empty()
    kill()
    start([])
    expect suggested_to(cy).is_empty()
      and suggested_to(mover("flo", cy_dates, :waiting)) == ["A", "D"]
  })
}

test "a dismissed entry holds back what it says now, and not what it said then" with scenarios {
  play(() => {
    (ann, di, ed, cy) = ann_di_ed_and_cy()
    (a, _, _, _) = write_three_alike_and_one_other(ann, di, ed)
    cy.send(Server.suggestions.dismiss(a))
    expect suggested_to(cy) == ["D"]
    revise(ann, a, it => { it.deadline = sample_deadline("Book the medical", 30) })
    expect suggested_to(cy) == ["B"]
    revise(ann, a, it => { it.deadline = none })
    expect suggested_to(cy) == ["B", "D"]
  })
}

test "a to-do holds back the task, milestone and days that it shows" with scenarios {
  play(() => {
    (ann, di, ed, cy) = ann_di_ed_and_cy()
    (a, _, _, _) = write_three_alike_and_one_other(ann, di, ed)
    own = write_todo(cy, "book the medical", 30)
    expect suggested_to(cy) == ["A"]
    cy.send(Server.todos.set_done(own, true, none))
    expect suggested_to(cy) == ["A"]
    cy.send(Server.todos.remove(own, Seen.of(some("book the medical"))))
    expect suggested_to(cy) == ["A", "D"]

    add_to_list(cy, a)
    revise(ann, a, it => { it.deadline = sample_deadline("Give biometrics", 25) })
    expect agenda(cy) == ["due_soon 2027-03-12 Give biometrics, or 2027-03-07"]
    expect suggested_to(cy) == ["D"]
    cy.send(Server.todos.take_new_date(todos_of(cy)[0].id, Seen.of(after_applying(25))))
    expect suggested_to(cy) == ["B", "D"]
  })
}

test "an entry holds back nothing while it's off the timeline, whyever it left" with scenarios {
  is_added = each(false, true)
  play(() => {
    ((ann, di, ed, cy), admin) = (ann_di_ed_and_cy(), signed_in("admin"))
    (a, _, _, _) = write_three_alike_and_one_other(ann, di, ed)
    if is_added { add_to_list(cy, a) } else { cy.send(Server.suggestions.dismiss(a)) }
    ann.send(Server.entries.withdraw(a))
    expect suggested_to(cy) == ["B", "D"]
    revise(ann, a, it => { it.deadline = sample_deadline("Book the medical", 30) })
    expect suggested_to(cy) == ["B", "D"]

    ann.send(Server.entries.share(as_seen(ann, a)))
    expect suggested_to(cy) == ["B"]
    mark(admin, a)
    expect suggested_to(cy) == ["B", "D"]
    admin.send(Server.review.mark_current(case_seen_by(admin, a)))
    expect suggested_to(cy) == ["B"]
    ann.send(Server.entries.delete(as_seen(ann, a)))
    expect suggested_to(cy) == ["B", "D"]
  })
}

test "one's own entry, or one for another province, only holds back its like once it's added"
    with scenarios {
  is_own = each(false, true)
  play(() => {
    (ann, di, ed, cy) = ann_di_ed_and_cy()
    deadline = sample_deadline("Give biometrics", 30, province: if is_own { none } else { :yukon })
    id = write(if is_own { cy } else { ed }, "First", deadline: deadline, is_shared: not is_own)
    _ = write_three_alike_and_one_other(ann, di, ed)
    expect suggested_to(cy) == ["A", "D"]
    add_to_list(cy, id)
    cy.send(Server.todos.remove(todos_of(cy)[0].id, Seen.of(none)))
    expect suggested_to(cy) == ["D"]
  })
}

test "Today counts only what would be shown, and any card can still be added"
    with scenarios, test_tabs {
  play(() => {
    (ann, di, ed, cy) = ann_di_ed_and_cy()
    ids = [copy ann, di].flat_map(writer => {
      List.filled_by(
        7,
        i => write(writer, "{i + 1}", deadline: sample_deadline("Task {i + 1}", 21 + i)),
      )
    })

    for_ontario = write(ed, "1", deadline: sample_deadline("Task 1", 21, province: :ontario))
    ann.send(Server.responses.set_helped(for_ontario, true))
    tab = cy.open_tab("/")
    sources = css(".suggestions .source, .suggestions .more")
    expect tab.texts(sources)
      == ["1 · ann", "2 · ann", "3 · ann", "4 · ann", "5 · ann", "2 more in To do"]
    tab.click(css(".suggestions [aria-label='Add to my list: Task 1']"))
    expect tab.texts(sources)
      == ["2 · ann", "3 · ann", "4 · ann", "5 · ann", "6 · ann", "1 more in To do"]

    tab.visit("/entries/{ids[7]}")
    tab.click("Add to my list: Task 1")
    tab.visit("/todo")
    expect tab.texts(css(".todo .source")) == ["1 · ann", "1 · di"]
    expect tab.texts(css(".todo .due")) == ["Due Mar 3, 2027", "Due Mar 3, 2027"]
    expect tab.texts(sources) == List.filled_by(6, i => Text("{i + 2} · ann"))
  })
}
