// The movers in the tests, and what they often write. A scene starts on 2027-03-01.
import server/scenarios { TestClient }
import ../../share/deadlines { Timing }
import ../responses
import ../todos { Plan }
import ./accounts { invited }
import ./diaries { mover, write }
import ./lists { jot }
import ./samples { deadline_of }

// Ann has finished her move, and waited 40 days for her permit.
pub const ann_dates = "2026-01-05 2026-01-25 2026-03-06 2026-04-10 2026-05-02 2026-08-01"

// Sam has finished his too, and waited 200.
pub const sam_dates = "2025-11-21 2026-01-21 2026-08-09 2026-08-19 2026-10-18 2027-01-01"

// Cy has applied, and has waited 19 days of a planned 100.
pub const cy_dates = "2027-01-10 2027-02-10 2027-05-21 2027-07-01 2027-08-01 2027-11-01"

// Bo has applied, and planned to wait 92 days. His permit is a month late.
pub const bo_dates = "2026-10-01 2026-11-01 2027-02-01 2027-06-01 2027-07-01 2027-10-01"

pub fn ann_cy_and_bo() -> (TestClient, TestClient, TestClient) {
  (
    mover("ann", ann_dates, :living),
    mover("cy", cy_dates, :waiting),
    mover("bo", bo_dates, :waiting),
  )
}

// A writer, a reader, a coordinator, and the id of the writer's entry "Fees".
pub fn cast() -> (TestClient, TestClient, TestClient, Text) {
  ann = mover("ann", ann_dates, :living)
  id = write(ann, "Fees", "2026-01-27")
  (ann, mover("cy", cy_dates, :waiting), invited("kim", :coordinator).0, id)
}

pub fn fingerprints(ann: TestClient) -> Text {
  write(ann, "Fingerprints", deadline: deadline_of("Give biometrics", 30))
}

// The ticket's ten entries, of which Bo has thanked for H. This returns their ids by name.
pub fn advise_a_to_j(ann: TestClient, bo: TestClient) -> Map<Text, Text> {
  var ids = Map<Text, Text>()
  for deadline in [
    deadline_of("A", 11), deadline_of("B", 12), deadline_of("C", 20, province: :ontario),
    deadline_of("D", 21, province: :alberta), deadline_of("E", 22), deadline_of("F", 30),
    deadline_of("G", 30), deadline_of("H", 30), deadline_of("I", 49), deadline_of("J", 50),
  ] {
    ids[deadline.task] =
      write(ann, "Entry {deadline.task}", deadline: deadline, is_shared: deadline.task != "E")
  }

  bo.send(Server.responses.set_helped(ids["H"], true))
  ids
}

// The ticket's five to-dos for Cy. This returns their ids.
pub fn jot_a_to_e(cy: TestClient) -> List<Text> {
  before_arrival = Timing { days: 108, side: :before, milestone: :arrival }
  [
    jot(cy, "A", 18),
    jot(cy, "B", 19),
    jot(cy, "C", 33),
    jot(cy, "D", 34),
    cy.send(Server.todos.write(Plan { task: "E", timing: before_arrival })),
  ]
}
