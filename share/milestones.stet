// The milestones that every move passes, and the stages between them.

pub table Milestone | title: Str             | label: Str {
  offer             | "Accepted the move"    | "Accepted"
  application       | "Applied for a permit" | "Applied"
  permit            | "Got the permit"       | "Permit"
  arrival           | "Arrived in Canada"    | "Arrival"
  home              | "Moved into a home"    | "Home"
  settled           | "Felt settled"         | "Settled"
}

pub const milestone_count = 6

// A stage's number is how many milestones are behind it.
pub table Stage | title: Str {
  deciding      | "Deciding"
  paperwork     | "Gathering papers"
  waiting       | "Waiting for the permit"
  packing       | "Packing up"
  landing       | "Finding a home"
  settling      | "Settling in"
  living        | "Life in Canada"
}

pub fn Milestone.stage_before(self) -> Stage { Stage.all[Int(self)] }
pub fn Milestone.stage_after(self) -> Stage { Stage.all[Int(self) + 1] }

pub fn Stage.is_past(self, milestone: Milestone) -> Bool { Int(milestone) < Int(self) }
