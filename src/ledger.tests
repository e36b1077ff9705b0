import ./samples { hour, hourly }

test "a tank's refill isn't taken off its use" {
  ledger = separate(hourly([100, 90, 75, 500, 480]), :falls_to(0), 50)
  expect ledger.steps.map(step => step.used) == [10, 15, 0, 20]
  expect ledger.refills() == [Step { from: hour(2), to: hour(3), used: 0, refilled: 425 }]
}

test "a disk's cleanup is a refill" {
  ledger = separate(hourly([700, 720, 300, 330]), :rises_to(1000), 50)
  expect ledger.total_used() == 50
  expect ledger.total_refilled() == 420
}

test "a setback cancels use until it's as large as the smallest refill" {
  ledger = separate(hourly([100, 96, 100, 95, 100]), :falls_to(0), 5)
  expect ledger.steps.map(step => step.used) == [4, -4, 5, 0]
  expect ledger.total_refilled() == 5
}

test "totals are exact even when they don't fit in an Int" {
  (low, high) = (Int.min_value(), Int.max_value())
  ledger = separate(hourly([high, low, high, low]), :falls_to(low), 1)
  expect ledger.total_used() == 36_893_488_147_419_103_230
  expect ledger.total_refilled() == 18_446_744_073_709_551_615
}

test "no move is a refill, however large it is" {
  moves = moves_in(hourly([Int.min_value(), Int.max_value()]), :falls_to(0))
  expect moves == [Step { from: hour(0), to: hour(1), used: -widest_move, refilled: 0 }]
}

expect separate([], :falls_to(0), 1).steps.is_empty()
expect separate(hourly([5]), :falls_to(0), 1).steps.is_empty()
