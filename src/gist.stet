// What makes two deadlines the same. Their provinces and writers don't matter.
import text_search
import unicode
import ../share/deadlines { Timing }
import ../share/milestones { Milestone }
import ./todo_promises

// Two deadlines or to-dos are the same just if these are equal.
pub data Gist { wording: Text, milestone: Milestone, days_after: Int }

pub fn Gist.new(task: Str, timing: Timing) -> Gist {
  claim todo_promises.gist_of(task, timing) == result

  Gist {
    wording: unicode.words(text_search.fold(task)).join(" "),
    milestone: timing.milestone,
    days_after: timing.days_after(),
  }
}
