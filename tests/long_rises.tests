// Forecasts tanks that are filled so slowly that no one hour of it looks like a refill.
import random
import untilempty { Limit, Reading, forecast }
import ../src/samples { each_hour, each_minute, exactly, hour, times_of, totals_of }

test "an eight-hour delivery is a refill, though the gauge jitters" {
  delivery: List<(Size, Int)> = each([(1, 10), (7, 10)], [(1, 17), (7, 9)])
  var readings = each_hour(90, [(80, -1)] + delivery + [(80, -1)])
  for i in 0..readings.size by 6 { readings[i].level += 2 }

  result = forecast(readings, :falls_to(0))
  expect totals_of(result) == (160, 80)
  expect result.outlook is :approaching(times) and hour(168 + 9) <= times.likely <= hour(168 + 13)
}

test "a delivery that takes 100 hours is a refill" {
  result = forecast(each_hour(3000, [(200, -10), (100, 14), (60, -10)]), :falls_to(0))
  expect totals_of(result) == (2600, 1400)
  expect result.outlook is :approaching(times) and times.likely == hour(360 + 180)
}

test "a dropout doesn't break up a disk's long cleanup" {
  var readings = each_hour(7000, [(200, 10), (100, -14), (60, 10)])
  readings[250].level = 65_535
  disk = forecast(readings, :rises_to(10_000), dropout_levels: [65_535])
  expect totals_of(disk) == (2600, 1400) and disk.ledger.refills().size == 1
  expect times_of(disk) == exactly(hour(360 + 180))
}

test "a level that rises for half of each day has no refill" {
  days: List<(Size, Int)> = List.filled_by(20, i => (12, [-10, 10][i % 2]))
  result = forecast(each_hour(220, days), :falls_to(0))
  expect result.ledger.refills() == [] and result.outlook == :not_approaching
}

test "no part of a large delivery is negative use, however slow it is" (seed: u64) {
  var rng = random.new(seed)
  (interval, jitter) = ([1, 5, 20, 60, 180][rng.below(5)], rng.below(3))
  (count, pumping, flow) = (rng.between(1, 3), 180 * rng.between(1, 12), rng.between(20, 60))

  // Each delivery takes the last quarter of a round, and puts back what's used earlier in it.
  (round, start, using) = (4 * pumping, 3 * pumping, rng.between(1, 3) * pumping)
  size = flow * pumping / 60
  readings = List.filled_by((count * round + using * 2 / 3) / interval + 2, i => {
    minute = i * interval % round
    level = 50 + size - size * min(minute, using) / using + flow * max(minute - start, 0) / 60
    Reading { at: hour(0) + 1m * (i * interval), level: level + rng.between(0, jitter) }
  })

  // Jitter blurs both ends of a delivery.
  result = forecast(readings, :falls_to(0))
  for i in 0..count {
    (from, to) = (hour(0) + 1m * (i * round + start), hour(0) + 1m * (i * round + round))
    during = result.ledger.steps.filter(step => from < step.to and step.from < to)
    expect (during.sum(step => step.refilled) - size).abs() <= 2 * jitter
  }

  expect result.outlook is :approaching(_)
}

fn refilled_in(readings: [Reading], limit: Limit = :falls_to(0)) -> i128 {
  forecast(readings, limit).ledger.total_refilled()
}

fn refilled_hourly(stretches: [(Size, Int)]) -> i128 { refilled_in(each_hour(400, stretches)) }

test refilled_hourly {
  [(30, -10), (10, 10), (1, 1), (9, -10)]             => 101
  [(30, -10), (10, 10), (9, -10)]                     => 0  // It's a quarter of the range.
  [(30, -10), (10, 10), (1, 0), (9, 10), (9, -10)]    => 0  // It stops for an hour.
  [(30, -10), (20, 10), (11, -10)]                    => 200
  [(30, -10), (20, 10), (10, -10)]                    => 0  // It takes a third of the time.
  [(30, -10), (11, 10), (9, -10), (11, 10), (5, -10)] => 0  // So do these two.
  [(30, -10), (9, 0), (11, 10), (9, 0), (1, -1)]      => 110
  [(30, -10), (11, 10), (9, 0)]                       => 0  // No use comes after it.
  [(9, 0), (20, 10), (50, -10)]                       => 0  // None comes before it.
  [(30, -10), (11, 10), (9, -10), (28, 10)]           => 110
}

fn refilled_by_minute(stretches: [(Size, Int)]) -> i128 {
  refilled_in(each_minute(1000, [(900, -1)] + stretches))
}

test refilled_by_minute {
  [(200, 1), (59, 0), (200, 1), (90, -1)]  => 400
  [(200, 1), (60, 0), (200, 1), (90, -1)]  => 0
  [(200, 1), (5, -1), (200, 1), (90, -1)]  => 395
  [(200, 1), (20, -1), (200, 1), (90, -1)] => 400  // That fall is as large as a refill, so it's use.
  [(200, 1), (1, -2), (200, 1), (1, -2)]   => 0  // Only jitter comes after it.
  [(200, 1), (1, -2), (200, 1), (1, -3)]   => 398
}

test "a long rise has to be over 5% of the limit" {
  (floor, expected) = each((2199, 110), (2200, 0), (-2199, 110), (-2200, 0))
  readings = each_hour(floor + 400, [(30, -10), (11, 10), (9, -10)])
  expect refilled_in(readings, :falls_to(floor)) == expected
}

test "a long rise isn't looked for if the caller gives a smallest refill" {
  readings = each_hour(3000, [(200, -10), (100, 14), (60, -10)])
  expect totals_of(forecast(readings, :falls_to(0), smallest_refill: 100)) == (1200, 0)
}
