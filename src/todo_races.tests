// A mover's devices, and a writer, all act on one list at once.
import calls { Seen }
import tasks
import server/scenarios { Call }
import ../share/writing { Writing }
import ./entries
import ./main { play }
import ./todos { Plan }
import ./support/diaries { as_seen, editing, revise }
import ./support/fixtures { ann_cy_and_bo, write_fingerprints }
import ./support/lists { add_to_list, agenda, suggested_to, ticking, todos_of, write_todo }
import ./support/samples { after_applying, sample_deadline, writing_of }

// Sends the calls together, and returns their statuses.
fn race(racing: [Call]) -> List<Int> {
  simulate(only: [], () => tasks.map(racing, call => Int(call.send().status())))
}

test "three screens that add one deadline at once add it once" with scenarios {
  play(() => {
    (ann, cy, _) = ann_cy_and_bo()
    (id, seen) = (write_fingerprints(ann), Seen.of(sample_deadline("Give biometrics", 30)))
    expect race(List.filled_by(3, _ => cy.new_call(Server.todos.add(id, seen)))) == [200, 200, 200]
    expect agenda(cy) == ["due_soon 2027-03-12 Give biometrics"]
  })
}

test "of three that race for a list's last place, one gets it, and a refused one is still suggested"
    with scenarios {
  set_time_limit(2m)
  play(() => {
    (ann, cy, _) = ann_cy_and_bo()
    id = write_fingerprints(ann)
    for i in 0..199 { _ = write_todo(cy, "Task {i}", 30) }
    plan = Plan { task: "Last", timing: after_applying(30) }
    statuses = race([
      cy.new_call(Server.todos.add(id, Seen.of(sample_deadline("Give biometrics", 30)))),
      cy.new_call(Server.todos.write(plan)),
      cy.new_call(Server.todos.write(plan)),
    ])

    expect statuses.sorted() == [200, 400, 400] and todos_of(cy).size == 200
    expect suggested_to(cy).is_empty() == (statuses[0] == 200)
  })
}

test "an add that races with the writer's edit gets the days that were seen, or nothing"
    with scenarios {
  play(() => {
    (ann, cy, _) = ann_cy_and_bo()
    id = write_fingerprints(ann)
    was = as_seen(ann, id).value.writing
    change =
      editing(id, true, was, Writing { ..was, deadline: sample_deadline("Book biometrics", 25) })
    statuses = race([
      cy.new_call(Server.todos.add(id, Seen.of(sample_deadline("Give biometrics", 30)))),
      ann.new_call(change),
    ])

    if statuses == [200, 200] {
      expect agenda(cy) == ["due_soon 2027-03-12 Book biometrics, or 2027-03-07"]
    } else {
      expect statuses == [400, 200] and agenda(cy).is_empty()
    }
  })
}

test "a tick that races with the writer's edit never counts for the new task" with scenarios {
  play(() => {
    (ann, cy, _) = ann_cy_and_bo()
    id = write_fingerprints(ann)
    add_to_list(cy, id)
    was = as_seen(ann, id).value.writing
    change =
      editing(id, true, was, Writing { ..was, deadline: sample_deadline("Book the medical", 30) })
    expect race([cy.new_call(ticking(todos_of(cy)[0])), ann.new_call(change)]) == [200, 200]
    expect agenda(cy) == ["due_soon 2027-03-12 Book the medical"]
  })
}

test "two copies of a deadline that are added at once are both kept, and hold back a third"
    with scenarios {
  play(() => {
    (ann, cy, _) = ann_cy_and_bo()
    (first, second) = (write_fingerprints(ann), write_fingerprints(ann))
    deadline = sample_deadline("Give biometrics", 30)
    third = Writing { ..writing_of("2026-02-14", "Again"), deadline }
    statuses = race([
      cy.new_call(Server.todos.add(first, Seen.of(deadline))),
      cy.new_call(Server.todos.add(second, Seen.of(deadline))),
      ann.new_call(Server.entries.add(third, true)),
    ])

    expect statuses == [200, 200, 200] and todos_of(cy).size == 2 and suggested_to(cy).is_empty()
  })
}

test "changes to one list from several screens are all kept" with scenarios {
  play(() => {
    (ann, cy, _) = ann_cy_and_bo()
    id = write_fingerprints(ann)
    add_to_list(cy, id)
    (followed, own) = (copy todos_of(cy)[0].id, write_todo(cy, "Pack", 31))
    revise(ann, id, it => { it.deadline = sample_deadline("Book biometrics", 25) })
    statuses = race([
      cy.new_call(Server.todos.set_done(followed, true, "Book biometrics")),
      cy.new_call(Server.todos.take_new_date(followed, Seen.of(after_applying(25)))),
      cy.new_call(Server.todos.remove(own, Seen.of(some("Pack")))),
      cy.new_call(Server.todos.write(Plan { task: "Fly", timing: after_applying(32) })),
    ])

    expect statuses == [200, 200, 200, 200]
    expect agenda(cy) == ["done 2027-03-07 Book biometrics", "due_soon 2027-03-14 Fly"]
  })
}
