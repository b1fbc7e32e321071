// The milestones that every move passes, and the stages between them.

pub table Milestone | title: Str             | label: Str {
  offer             | "Accepted the move"    | "Accepted"
  application       | "Applied for a permit" | "Applied"
  permit            | "Got the permit"       | "Permit"
  arrival           | "Arrived in Canada"    | "Arrival"
  home              | "Moved into a home"    | "Home"
  settled           | "Felt settled"         | "Settled"
}

pub const milestone_count = 6

// A stage's number is how many milestones are behind it.
pub table Stage | title: Str {
  deciding      | "Deciding"
  paperwork     | "Gathering papers"
  waiting       | "Waiting for the permit"
  packing       | "Packing up"
  landing       | "Finding a home"
  settling      | "Settling in"
  living        | "Life in Canada"
}

pub fn Milestone.stage_before(self) -> Stage { Stage.all[Int(self)] }
pub fn Milestone.stage_after(self) -> Stage { Stage.all[Int(self) + 1] }

pub fn Stage.first_milestone(self) -> Milestone? { Milestone.all.get(Int(self) - 1) }
pub fn Stage.next_milestone(self) -> Milestone? { Milestone.all.get(Int(self)) }

pub fn Stage.is_past(self, milestone: Milestone) -> Bool { Int(milestone) < Int(self) }

// A question to get a writer started.
pub table Stage.prompt(self) -> Str {
  :deciding  => "What's pulling you toward the move, and what's holding you back?"
  :paperwork => "Which document was hardest to get, and how did you get it?"
  :waiting   => "What are you doing while you wait, and what have you heard so far?"
  :packing   => "What are you taking, selling or leaving, and what did you nearly forget?"
  :landing   => "What surprised you today, and what do you wish you'd known yesterday?"
  :settling  => "What's starting to feel normal, and what's still strange?"
  :living    => "Looking back, what would you tell someone who is a step behind you?"
}
