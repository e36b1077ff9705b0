import ./periods { periods_of }
import ./samples { hourly_steps, is_close }

fn hourly_periods(uses: [Int]) -> List<Period> { periods_of(hourly_steps(uses), 1h) }

test "steady growth is measured exactly" {
  growth = growth_in(hourly_periods([10, 12, 14, 16]))
  expect is_close(growth.per_hour, 2.0) and is_close(growth.so_far, 4.0)

  // The next three hours use 18, 20 and 22.
  expect is_close(growth.steady_use(60.0, 13.0), 39.0)
  expect is_close(growth.grown_use(39.0, 13.0), 60.0)
}

test "doubtful growth gets half a standard error more, but is at most doubled" {
  expect is_close(growth_in(hourly_periods([10, 15, 14])).per_hour, 2.0 + 3.0.sqrt() / 2.0)
  expect is_close(growth_in(hourly_periods([10, 40, 14])).per_hour, 4.0)
}

expect growth_in(hourly_periods(each([10, 10, 10], [16, 14, 12]))) == Growth {}

expect is_close(carryover_in(hourly_periods([1, 1, 1, 3, 3, 3])), 0.5)
expect carryover_in(hourly_periods(each([2, 2, 2], [1, 3, 1, 3]))) == 0.0

test "the factor for spells adds up the correlation of every pair of periods" (
  percent: u8,
  more: u8,
) {
  (carryover, count) = (F64(percent % 100) / 100.0, Int(more) + 1)
  var total = 0.0
  for i in 0..count {
    for j in 0..count { total += carryover.powi((i - j).abs()) }
  }

  expect is_close(spell_factor(carryover, F64(count)), total / F64(count))
}
