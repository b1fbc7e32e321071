// What makes two deadlines the same. Their provinces and writers don't matter.
import sha256
import text_search
import unicode
import ../share/deadlines { Timing }
import ../share/milestones { Milestone }
import ./todo_promises

// Two deadlines or to-dos are the same just if these are equal.
pub data Gist { wording: Text, milestone: Milestone, days_after: Int }

pub fn Gist.new(task: Str, timing: Timing) -> Gist {
  claim todo_promises.gist_of(task, timing) == result

  Gist { wording: wording_of(task), milestone: timing.milestone, days_after: timing.days_after() }
}

// Tells whether a task is still the same, without keeping its words.
pub fn task_digest(task: Str) -> [u8; 32] {
  claim todo_promises.digest_of(task) == result

  sha256.sha256(wording_of(task))
}

fn wording_of(task: Str) -> Text { unicode.words(text_search.fold(task)).join(" ") }
