// The movers in the tests, and what they often write. A scene starts on 2027-03-01.
import server/scenarios { TestClient }
import ../../share/deadlines { Timing }
import ../responses
import ../todos { Plan }
import ./accounts { invited }
import ./diaries { mover, write }
import ./lists { write_todo }
import ./samples { sample_deadline }

// Ann has finished her move, and waited 40 days for her permit.
pub const ann_dates = "2026-01-05 2026-01-25 2026-03-06 2026-04-10 2026-05-02 2026-08-01"

// Sam has finished his too, and waited 200.
pub const sam_dates = "2025-11-21 2026-01-21 2026-08-09 2026-08-19 2026-10-18 2027-01-01"

// Cy has applied, and has waited 19 days of a planned 100.
pub const cy_dates = "2027-01-10 2027-02-10 2027-05-21 2027-07-01 2027-08-01 2027-11-01"

// Bo has applied, and planned to wait 92 days. His permit is a month late.
pub const bo_dates = "2026-10-01 2026-11-01 2027-02-01 2027-06-01 2027-07-01 2027-10-01"

pub fn ann_cy_and_bo() -> (TestClient, TestClient, TestClient) {
  (
    mover("ann", ann_dates, :living),
    mover("cy", cy_dates, :waiting),
    mover("bo", bo_dates, :waiting),
  )
}

// Kim is a coordinator, and the id is that of Ann's entry "Fees", which is at Cy's present stage.
pub fn ann_cy_kim_and_fees() -> (TestClient, TestClient, TestClient, Text) {
  ann = mover("ann", ann_dates, :living)
  id = write(ann, "Fees", "2026-01-27")
  (ann, mover("cy", cy_dates, :waiting), invited("kim", :coordinator).0, id)
}

// Its deadline is 2027-03-12 for Cy.
pub fn write_fingerprints(ann: TestClient) -> Text {
  write(ann, "Fingerprints", deadline: sample_deadline("Give biometrics", 30))
}

// Ann writes ten deadlines, in and just outside the days that are suggested to Cy. E is private,
// and Bo thanks her for H. This returns their entries' ids, by task.
pub fn write_deadlines_a_to_j(ann: TestClient, bo: TestClient) -> Map<Text, Text> {
  var ids = Map<Text, Text>()
  for deadline in [
    sample_deadline("A", 11),
    sample_deadline("B", 12),
    sample_deadline("C", 20, province: :ontario),
    sample_deadline("D", 21, province: :alberta),
    sample_deadline("E", 22),
    sample_deadline("F", 30),
    sample_deadline("G", 30),
    sample_deadline("H", 30),
    sample_deadline("I", 49),
    sample_deadline("J", 50),
  ] {
    ids[deadline.task] =
      write(ann, "Entry {deadline.task}", deadline: deadline, is_shared: deadline.task != "E")
  }

  bo.send(Server.responses.set_helped(ids["H"], true))
  ids
}

// Cy writes five to-dos, on each side of where Due soon begins and ends. This returns their ids.
pub fn write_todos_a_to_e(cy: TestClient) -> List<Text> {
  before_arrival = Timing { days: 108, side: :before, milestone: :arrival }
  [
    write_todo(cy, "A", 18),
    write_todo(cy, "B", 19),
    write_todo(cy, "C", 33),
    write_todo(cy, "D", 34),
    cy.send(Server.todos.write(Plan { task: "E", timing: before_arrival })),
  ]
}
