// How far a mover has come, as of some day.
import time
import ./journey { Journey }
import ./milestones { Stage }
import ./stretch { Course, course_of, Position }

pub data Progress { journey: Journey, course: Course, today: time.Date }

pub fn Progress.new(journey: Journey, today: time.Date) -> Progress {
  Progress { journey, course: course_of(journey, today), today }
}

// Someone who flies west can record a milestone and then live the day before it again. They're
// still at the start of the new stage.
pub fn Progress.position(self) -> Position {
  reached = @journey.last_reached() else @today
  @course.position_of(max(@today.day_number(), reached.day_number()))
}

pub fn Progress.has_finished(self, stage: Stage) -> Bool { Int(stage) < Int(@journey.stage) }
