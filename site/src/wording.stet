// Sentences that several screens use.
import locale
import ../../share/deadlines { Deadline, Due, Timing }
import ../../share/milestones { Milestone }
import ../../share/stretch { Position }

pub fn days(count: Int) -> Text { count.with_noun("day", "days") }

// Names a day by how far it is from today.
pub fn when(days_ahead: Int) -> Text {
  match days_ahead {
    -1 => "Yesterday"
    0 => "Today"
    1 => "Tomorrow"
    else => if days_ahead < 0 { "{days(-days_ahead)} ago" } else { "In {days(days_ahead)}" }
  }
}

pub fn position(at: Position, whose: Str = "their") -> Text {
  if at.length is some(length) { return "Day {at.elapsed + 1} of {whose} {length}" }
  if at.elapsed < 0 { return "{days(-at.elapsed)} before accepting" }
  if at.elapsed == 0 {
    "The day of feeling settled"
  } else {
    "{days(at.elapsed)} after feeling settled"
  }
}

// A milestone, as it's named after "30 days before".
pub table event(milestone: Milestone) -> Str {
  :offer       => "accepting the move"
  :application => "applying"
  :permit      => "getting the permit"
  :arrival     => "arrival"
  :home        => "moving into a home"
  :settled     => "feeling settled"
}

pub fn timing(of: Timing) -> Text {
  if of.days == 0 { return "On the day of {event(of.milestone)}" }
  "{days(of.days)} {of.side.name} {event(of.milestone)}"
}

pub fn terms(deadline: Deadline) -> Text {
  "{timing(deadline.timing)} · {deadline.province?.title else "All of Canada"}"
}

pub fn due(on: Due) -> Text { "Due {due_date(on)}" }

pub fn due_date(on: Due) -> Text {
  "{locale.date(on.date)}{if on.is_estimated { " (estimated)" } else { "" }}"
}

expect timing(Timing { days: 1, side: :before, milestone: :arrival }) == "1 day before arrival"
expect timing(Timing { days: 0, side: :before, milestone: :arrival }) == "On the day of arrival"

expect position(Position { stage: :waiting, elapsed: 0, length: 20 }) == "Day 1 of their 20"

expect position(Position { stage: :deciding, elapsed: -1, length: none })
  == "1 day before accepting"

expect position(Position { stage: :living, elapsed: 3, length: none })
  == "3 days after feeling settled"
