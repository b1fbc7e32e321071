import ./journey { Day, Journey }

fn due_in_a_move_on(date: Str, timing: Timing) -> Text {
  day = Day.of(time.Date.parse(date) else panic("not a date")) else panic("out of range")
  journey = Journey { dates: List.filled(6, day), stage: :living }
  "{timing.due_for(Progress(journey, day)).date}"
}

test "a due date can be outside the years that a milestone can, and counts a leap day" {
  (year_before, year_after) = (
    Timing { days: 365, side: :before, milestone: :offer },
    Timing { days: 365, side: :after, milestone: :settled },
  )

  expect due_in_a_move_on("2000-01-01", year_before) == "1999-01-01"
  expect due_in_a_move_on("2099-12-31", year_after) == "2100-12-31"
  expect due_in_a_move_on("2027-03-01", year_after) == "2028-02-29"
}
