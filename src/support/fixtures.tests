// The movers in the tests, and what they often write. A scene starts on 2027-03-01.
import server/scenarios { TestClient }
import ../../share/deadlines { Timing }
import ../responses
import ../todos { Plan }
import ./accounts { invited }
import ./diaries { mover, write }
import ./lists { jot }
import ./samples { deadline_of }

// Ann waited 20 days for her permit, and Bo 100. Cy is on day 28 of a planned 60.
pub const anns_dates = "2026-01-01 2026-02-01 2026-02-21 2026-04-02 2026-04-12 2026-08-01"
pub const bos_dates = "2026-03-01 2026-05-01 2026-08-09 2026-08-19 2026-10-18 2027-01-01"
pub const cys_dates = "2027-01-01 2027-02-01 2027-04-02 2027-05-02 2027-06-01 2027-09-01"

// Ann waited 40 days for her permit. Cy is on day 19 of a planned 100, and Bo's is a month late.
pub const ann_reached = "2026-01-05 2026-01-25 2026-03-06 2026-04-10 2026-05-02 2026-08-01"
pub const cy_plans = "2027-01-10 2027-02-10 2027-05-21 2027-07-01 2027-08-01 2027-11-01"
pub const bo_plans = "2026-10-01 2026-11-01 2027-02-01 2027-06-01 2027-07-01 2027-10-01"

pub fn ann_cy_and_bo() -> (TestClient, TestClient, TestClient) {
  (
    mover("ann", ann_reached, :living),
    mover("cy", cy_plans, :waiting),
    mover("bo", bo_plans, :waiting),
  )
}

// A writer, a reader, a coordinator, and the id of the writer's entry "Fees".
pub fn cast() -> (TestClient, TestClient, TestClient, Text) {
  ann = mover("ann", anns_dates, :living)
  id = write(ann, "Fees", "2026-02-06")
  (ann, mover("cy", cys_dates, :waiting), invited("kim", :coordinator).0, id)
}

pub fn fingerprints(ann: TestClient) -> Text {
  write(ann, "Fingerprints", deadline: deadline_of("Give biometrics", 30))
}

// The ticket's ten entries, of which Bo has thanked for H. This returns their ids by name.
pub fn advise_a_to_j(ann: TestClient, bo: TestClient) -> Map<Text, Text> {
  var ids = Map<Text, Text>()
  for deadline in [
    deadline_of("A", 11), deadline_of("B", 12), deadline_of("C", 20, province: :ontario),
    deadline_of("D", 21, province: :alberta), deadline_of("E", 22), deadline_of("F", 30),
    deadline_of("G", 30), deadline_of("H", 30), deadline_of("I", 49), deadline_of("J", 50),
  ] {
    ids[deadline.task] =
      write(ann, "Entry {deadline.task}", deadline: deadline, is_shared: deadline.task != "E")
  }

  bo.send(Server.responses.set_helped(ids["H"], true))
  ids
}

// The ticket's five to-dos for Cy. This returns their ids.
pub fn jot_a_to_e(cy: TestClient) -> List<Text> {
  before_arrival = Timing { days: 108, side: :before, milestone: :arrival }
  [
    jot(cy, "A", 18),
    jot(cy, "B", 19),
    jot(cy, "C", 33),
    jot(cy, "D", 34),
    cy.send(Server.todos.write(Plan { task: "E", timing: before_arrival })),
  ]
}
