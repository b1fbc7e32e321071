// Deadlines that several people have written are suggested once.
import server/scenarios { TestClient }
import ../share/deadlines { Deadline, Side, Timing }
import ./diary { mover, set_dates }
import ./entry_deadlines { advise, ann_reached, cy_plans, deadline_of }
import ./main { play }
import ./responses
import ./suggestions
import ./timeline { Filter }

// Ann, Di and Ed have finished their moves, and Cy is waiting for a permit.
fn ann_di_ed_and_cy() -> (TestClient, TestClient, TestClient, TestClient) {
  (
    mover("ann", ann_reached, :living),
    mover("di", ann_reached, :living),
    mover("ed", ann_reached, :living),
    mover("cy", cy_plans, :waiting),
  )
}

// A, B and C are the same. This returns their ids and D's.
fn the_four(ann: TestClient, di: TestClient, ed: TestClient) -> (Text, Text, Text, Text) {
  (
    advise(ann, "A", deadline_of("Give biometrics", 30)),
    advise(di, "B", deadline_of(" give  BIOMÉTRICS", 30, province: :alberta)),
    advise(ed, "C", deadline_of("Give biometrics", 30)),
    advise(ed, "D", deadline_of("Book the medical", 30)),
  )
}

// The title of each suggestion's entry.
fn titles(who: TestClient) -> List<Text> {
  all = who.send(Server.suggestions.first(1_000)) else panic("no diary")
  expect all.more == 0
  all.first.map(it => Text(it.title))
}

// With "~" before one that's estimated.
fn due_dates(who: TestClient) -> List<Text> {
  all = who.send(Server.suggestions.first(1_000)) else panic("no diary")
  all.first.map(it => Text("{if it.due.is_estimated { "~" } else { "" }}{it.due.date}"))
}

fn timeline_titles(who: TestClient) -> List<Text> {
  page = who.send(Server.timeline.stage_page(:waiting, Filter {}, none)) else panic("no diary")
  page.cards.map(card => Text(card.writing.title))
}

test "of several that are the same, only the first is suggested, in its own place" with scenarios {
  play(() => {
    (ann, di, ed, cy) = ann_di_ed_and_cy()
    (_, _, c, d) = the_four(ann, di, ed)
    expect titles(cy) == ["A", "D"] and due_dates(cy) == ["2027-03-12", "2027-03-12"]
    expect timeline_titles(cy) == ["A", "B", "C", "D"]

    ann.send(Server.responses.set_helped(c, true))
    expect titles(cy) == ["C", "D"] and timeline_titles(cy) == ["A", "B", "C", "D"]

    for who in [ann, di] { who.send(Server.responses.set_helped(d, true)) }
    expect titles(cy) == ["D", "C"] and timeline_titles(cy) == ["A", "B", "C", "D"]
  })
}

test "other words, days or milestones make a different deadline, even on the same date"
    with scenarios {
  play(() => {
    (ann, di, ed, cy) = ann_di_ed_and_cy()
    before_permit = Timing { days: 70, side: :before, milestone: :permit }
    _ = advise(ann, "P", deadline_of("Give biometrics", 30))
    _ = advise(ann, "Q", deadline_of("Give biometrics", 31))
    _ = advise(ann, "R", deadline_of("Give your biometrics", 30))
    _ = advise(ann, "S", Deadline {
      task: "Give biometrics",
      timing: before_permit,
      province: none,
    })

    expect titles(cy) == ["P", "R", "S", "Q"]
    expect due_dates(cy) == ["2027-03-12", "2027-03-12", "~2027-03-12", "2027-03-13"]

    set_dates(cy, cy_plans.replace("05-21", "03-20"), :waiting)
    for (writer, title, side) in [(di, "Di's", Side.before), (ed, "Ed's", Side.after)] {
      timing = Timing { days: 0, side, milestone: :permit }
      _ = advise(writer, title, Deadline { task: "Print the letter", timing, province: none })
    }

    expect titles(cy) == ["P", "R", "Q", "Di's"] and due_dates(cy)[3] == "~2027-03-20"
  })
}
