import ./support/samples { after_applying }

fn are_alike(first: Str, second: Str) -> Bool {
  Gist(first, after_applying(30)) == Gist(second, after_applying(30))
}

test are_alike {
  "Give biometrics", " give  BIOMÉTRICS"             => true
  "Give biométrics", "Give biome\u{301}trics"        => true
  "Give biometrics", "Give\u{a0}\u{2003}biometrics\t" => true
  "Get a driver's licence", "Get a driver’s licence" => true
  "Сдать отпечатки", "СДАТЬ ОТПЕЧАТКИ"               => true
  "Give biometrics", "Give your biometrics"          => false
  "Give biometrics", "Give bio metrics"              => false
  "Give biometrics", "Give biometrics."              => false
  "Give biometrics", "Biometrics give"               => false
  "Task 1", "Task 11"                                => false
  "体检", "签证"                                     => false
  "🍁", "🦫"                                         => false
}

test "the milestone, the days and their side all count, but no days have no side" {
  on_the_day = Timing { days: 0, side: :after, milestone: :permit }
  next_day = Timing { ..on_the_day, days: 1 }
  expect Gist("Pay", on_the_day) == Gist("Pay", Timing { ..on_the_day, side: :before })
  expect Gist("Pay", on_the_day) != Gist("Pay", Timing { ..on_the_day, milestone: :arrival })
  expect Gist("Pay", on_the_day) != Gist("Pay", next_day)
  expect Gist("Pay", next_day) != Gist("Pay", Timing { ..next_day, side: :before })
}
