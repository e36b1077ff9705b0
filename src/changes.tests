import ./samples { hourly_steps }

// Each habit is a number of days, and the use in each of their hours.
fn days_kept(habits: [(Size, Int)]) -> Int {
  var steps = hourly_steps(habits.flat_map(((days, used)) => List.filled(days * 24, used)))
  forget_old_habits(edit steps, Cycle.daily())
  steps.size / 24
}

test "only the latest habit is kept" {
  expect days_kept([(30, 10), (3, 20)]) == 3
  expect days_kept([(30, 10), (5, 0)]) == 5
  expect days_kept([(60, 100), (20, -5), (7, 5)]) == 7
}

test "a change shows through uneven days" {
  paces = List.filled_by(34, day => 4 * (day % 2) + if day < 30 { 10 } else { 18 })
  expect days_kept(paces.map(pace => (1, pace))) == 4
}

test "one more tick a day on a coarse gauge isn't a change" {
  var steps = hourly_steps(List.filled(30, 10) + List.filled(3, 11))
  forget_old_habits(edit steps, Cycle(1, 1h))
  expect steps.size == 33
}

test "two days aren't a habit" { expect days_kept([(30, 10), (2, 0)]) == 32 }

test "a long weekend isn't a change" {
  expect days_kept([(5, 10), (2, 0), (5, 10), (2, 0), (4, 10), (4, 0)]) == 22
}

test "a lull between rare bursts isn't a change" {
  expect days_kept([(1, 100), (20, 0), (1, 100), (30, 0)]) == 52
}

test "drifting away is a habit once it has lasted for half the time, and for three days" {
  expect days_kept([(1, 100), (9, 0), (10, -1)]) == 10
  expect days_kept([(9, 0), (1, 1000), (9, -1)]) == 19
  expect days_kept([(1, 100), (3, -1)]) == 3
  expect days_kept([(1, 100), (2, -1)]) == 3
}

test "use that begins after a long drift away is still found" {
  expect days_kept([(400, -5), (4, 10)]) == 4
}

expect days_kept([(30, 10)]) == 30
expect days_kept([]) == 0
