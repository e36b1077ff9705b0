// Tells refills from use, whether they come all at once, from a pump or in a long rise.
import random
import untilempty { Forecast, Ledger, Limit, Reading, Step, forecast }
import ../src/samples {
  each_hour, each_minute, exactly, hour, hourly, likely_of, read_every, tank_reading, times_of,
  totals_of, whole,
}

test "a refill moves the date, but doesn't slow the rate" {
  expect times_of(tank_reading([100, 90, 80, 500, 490])) == exactly(hour(53))
}

test "a reading that catches the start of a refill doesn't make that negative use" {
  result = tank_reading([500, 490, 480, 470, 490, 1000, 990])
  expect result.ledger.total_used() == 40
  expect times_of(result) == exactly(hour(105))
}

test "a top-up that's logged just before and just after is a refill" {
  // Each week 200 is used, and put back in ten minutes.
  readings = List.filled_by(16, i => Reading {
    at: hour(168 * (i / 2)) + 10m * (i % 2),
    level: 800 + 200 * (i % 2),
  })

  result = forecast(readings, :falls_to(0))
  expect result.ledger.total_refilled() == 1600
  expect result.outlook is :approaching(_)
}

test "a delivery is a refill, even if it's read many times on the way" {
  // It's read every ten seconds, and uses 10 an hour. After two days, 1,440 is pumped in.
  readings = List.filled_by(3 * 8640 + 1, i => Reading {
    at: hour(0) + 10s * i,
    level: 1000 - i / 36 + 4 * (i - 2 * 8640).clamp(0, 360),
  })

  result = forecast(readings, :falls_to(0))
  expect result.ledger.refills().size == 1
  expect (likely_of(result) - hour(244)).abs() < 1h
}

// It's read each minute, and uses 1 a minute for a day before this and for ten hours after it.
fn pumped(delivery: [(Size, Int)], smallest_refill: Int? = none) -> Forecast {
  readings = each_minute(2000, [(1440, -1)] + delivery + [(600, -1)])
  forecast(readings, :falls_to(0), smallest_refill: smallest_refill)
}

test "a pump that runs for eight hours is a refill" {
  result = pumped([(480, 5)], each(none, 250))
  expect totals_of(result) == (2040, 2400)
  expect likely_of(result) == hour(42) + 2360m
}

test "the caller's smallest refill applies to a rise as a whole" {
  result = pumped([(40, 50)], 500)
  expect totals_of(result) == (2040, 2000) and result.ledger.refills().size == 1
  expect likely_of(result) == hour(0) + 2080m + 1960m
  expect totals_of(pumped([(60, 5)], 500)) == (1740, 0)
}

test "use between two deliveries isn't lost in one long refill" {
  expect totals_of(pumped([(50, 8), (10, -30), (60, 8)])) == (2340, 880)
}

test "the caller may say how small a refill can be" {
  readings = hourly([100, 90, 80, 85, 75])
  expect forecast(readings, :falls_to(0)).ledger.refills() == []
  expect times_of(forecast(readings, :falls_to(0), smallest_refill: 1)) == exactly(hour(11) + 30m)
}

fn repeating_disk(levels: [Int], count: Size, size: Int) -> Forecast {
  forecast(hourly(List.filled_by(count, i => levels[i % levels.size])), :rises_to(size))
}

test "a steady disk gets no date for being nearly full" {
  result = each(
    repeating_disk([97, 98], 48, 100),
    repeating_disk([970, 978, 972, 980, 971, 975, 979, 970, 977, 973], 720, 1000),
  )

  expect result.ledger.refills() == [] and result.outlook == :not_approaching
}

test "small refills near the limit are still found" {
  disk = repeating_disk([95, 96, 97, 98], 80, 100)
  expect disk.ledger.refills().map(step => step.refilled) == List.filled(19, i128(3))
  expect likely_of(disk) == hour(81)

  stock = forecast(read_every(24h, List.filled_by(20, day => 3 - day % 2)), :falls_to(0))
  expect stock.ledger.refills().size == 9
  expect likely_of(stock) == hour(24 * 21)
}

test "a refill isn't taken off the use, wherever in it the readings fall" (
  deliveries: List<(u8, u8, u8)>,
  pace: u8,
) {
  per_hour = Int(pace) + 10
  var levels: List<Int> = [1_000_000]
  for (hours, head, tail) in deliveries.first_items(10) {
    for _ in 0..Int(hours) + 4 { levels.push(levels[levels.size - 1] - per_hour) }
    for part in [Int(head), 100_000, Int(tail)] { levels.push(levels[levels.size - 1] + part) }
  }

  // A sliver of 1 or 2 can't be told from a gauge's flicker.
  expect tank_reading(levels).ledger.steps.all(step => step.used >= -2)
}

test "top-ups that are logged before and after are all found" (visits: List<(u8, u8)>, pace: u8) {
  // Each top-up takes under half an hour, and puts back 4% to 100% of the tank.
  per_hour = Int(pace) + 1
  full = 600 * per_hour
  var at = hour(0), readings: List<Reading> = [Reading { at: hour(0), level: full }]
  for (gap, filling) in visits + [(0, 0), (0, 0)] {
    hours = 24 + 2 * Int(gap)
    at += 1h * hours
    readings.push(Reading { at, level: full - per_hour * hours })
    at += 7s * (Int(filling) + 1)
    readings.push(Reading { at, level: full })
  }

  result = forecast(readings, :falls_to(0))
  expect result.ledger.refills().size == visits.size + 2
  expect (likely_of(result) - (at + 600h)).abs() < 1s
}

test "deliveries are found, however often the tank is read" (seed: u64) {
  var rng = random.new(seed)
  interval = [5, 10, 30, 60, 300, 900][rng.below(6)]
  jitter = F64(rng.below(3))
  (start, pumping) = (rng.between(3600, 20 * 3600), rng.between(60, 5400))

  // It uses 10 an hour for two days, and on each of them 1,500 is pumped in.
  var readings = List<Reading>()
  for second in 0..=48 * 3600 by interval {
    pumped = [start, start + 24 * 3600].sum(at => (second - at).clamp(0, pumping)) * 1500 / pumping
    error = whole(jitter * rng.normal())
    level = 1000 - second / 360 + pumped + error
    readings.push(Reading { at: hour(0) + 1s * second, level })
  }

  // Use is hidden while the pump runs, and jitter blurs both ends of that time.
  result = forecast(readings, :falls_to(0))
  expect (result.ledger.total_refilled() - 3000).abs() < 100
  expect (likely_of(result) - hour(400)).abs() < 60h
}

// Says whether the ledger has just what was used and what was pumped in.
fn is_exact(result: Forecast, stretches: [(Size, Int)]) -> Bool {
  result.ledger.total_used() == stretches.sum(((minutes, gain)) => minutes * max(-gain, 0))
    and result.ledger.refills().size == stretches.count(((_, gain)) => gain > 0)
}

test "whatever is used between deliveries is counted" (seed: u64) {
  var rng = random.new(seed), stretches: List<(Size, Int)> = [(rng.between(1440, 1500), -1)]
  for _ in 0..rng.between(2, 3) {
    stretches.push((rng.between(50, 90), rng.between(7, 8)))
    stretches.push((rng.between(5, 10), -rng.between(2, 10)))
  }

  stretches.push((600, -1))
  expect is_exact(forecast(each_minute(2000, stretches), :falls_to(0)), stretches)
}

test "a refill that hourly readings show is found among more frequent ones" (seed: u64) {
  var rng = random.new(seed), level = rng.between(600, 5000), readings = List<Reading>()
  (pace, lump) = (rng.between(1, 60), [1, 10][rng.below(2)])
  pumping = rng.between(1, [20, 120, 1200][rng.below(3)])
  (start, flow) = (rng.between(0, 1440), rng.between(1, 50))

  // It's used in lumps for three days, and the pump runs on the first two.
  for minute in 0..=72 * 60 {
    readings.push(Reading { at: hour(0) + 1m * minute, level })
    level += if 0 <= minute - start < 2880 and (minute - start) % 1440 < pumping {
      flow
    } else {
      lump * (minute * pace / (60 * lump) - (minute + 1) * pace / (60 * lump))
    }
  }

  interval = [1, 2, 5, 10, 15, 30][rng.below(6)]
  (found, by_hour) = (ledger_at(interval, readings).refills(), ledger_at(60, readings))
  for shown in by_hour.refills() {
    // Long rises that take up a third of the history may seem not to, if they're only read hourly.
    // It can only have been found as one if none of its hours is a refill by itself.
    is_long_rise = best_hour_in(shown, readings) < by_hour.smallest_refill
    if is_long_rise and 3 * 2 * pumping >= 72 * 60 { continue }
    inside = found.filter(refill => refill.from < shown.to and shown.from < refill.to)

    // A sliver beside a single jump may be left out, if it's too small to be a refill itself.
    expect inside.sum(refill => refill.refilled) > shown.refilled - by_hour.smallest_refill
  }
}

// Returns the most that a refill gained in one of its hours, given a reading for each minute.
fn best_hour_in(refill: Step, readings: [Reading]) -> Int {
  first = (refill.from - hour(0)) / 1m
  gains = List.filled_by(
    (refill.to - refill.from) / 1h,
    i => readings[first + 60 * (i + 1)].level - readings[first + 60 * i].level,
  )

  gains.max() else panic("it takes an hour or more")
}

fn ledger_at(minutes: Int, readings: [Reading]) -> Ledger {
  taken = readings.chunks(minutes).map(chunk => chunk[0])
  forecast(taken, :falls_to(0)).ledger
}

test "a rise is all refill if it gains the caller's size in an hour, and otherwise none is" (
  seed: u64,
) {
  var rng = random.new(seed), stretches: List<(Size, Int)> = [(rng.between(1, 200), -1)]
  size = rng.between(1, 1000)
  var refilled = 0
  for _ in 0..3 {
    // The pump changes its flow as it goes, and may start or end with a trickle.
    flows: List<(Size, Int)> = List.filled_by(
      rng.between(1, 3),
      _ => (rng.between(1, 90), 1 + rng.below([3, 30, 600][rng.below(3)])),
    )
    levels = each_minute(2000, flows).map(reading => reading.level)
    best_hour = List.filled_by(levels.size, i => levels[i] - levels[max(i - 60, 0)]).max() else 0
    if best_hour >= size { refilled += levels[levels.size - 1] - levels[0] }
    stretches += flows + [(rng.between(60, 200), -rng.below(3))]
  }

  result = forecast(each_minute(2000, stretches), :falls_to(0), smallest_refill: size)
  expect result.ledger.total_refilled() == refilled
}

test "frequent readings don't turn jitter or swings into refills" {
  (swing, hours) = each((0.0, 3), (0.0, 48), (500.0, 48))
  var rng = random.new(hours)
  for _ in 0..50 {
    phase = 7.0 * rng.float()
    readings = List.filled_by(60 * hours, minute => Reading {
      at: hour(0) + 1m * minute,
      level: 5000 + whole(swing * (phase + F64(minute) / 229.0).sin() + 10.0 * rng.normal()),
    })

    expect forecast(readings, :falls_to(0)).ledger.steps.size == readings.size - 1
  }
}

test "uneven spacing doesn't turn jitter into refills" {
  var rng = random.new(1), refilled = 0
  for _ in 0..200 {
    var readings = List<Reading>(), at = hour(0)
    for _ in 0..100 {
      at += if rng.below(5) == 0 { 1m } else { 24h }
      readings.push(Reading { at, level: 1000 + whole(10.0 * rng.normal()) })
    }

    refilled += forecast(readings, :falls_to(0)).ledger.refills().size
  }

  expect refilled == 0
}

// From here on, tanks are filled so slowly that no one hour of it looks like a refill.

test "an eight-hour delivery is a refill, though the gauge jitters" {
  delivery: List<(Size, Int)> = each([(1, 10), (7, 10)], [(1, 17), (7, 9)])
  var readings = each_hour(90, [(80, -1)] + delivery + [(80, -1)])
  for i in 0..readings.size by 6 { readings[i].level += 2 }

  result = forecast(readings, :falls_to(0))
  expect totals_of(result) == (160, 80)
  expect result.outlook is :approaching(times) and hour(168 + 9) <= times.likely <= hour(168 + 13)
}

test "a delivery that takes 100 hours is a refill" {
  result = forecast(each_hour(3000, [(200, -10), (100, 14), (60, -10)]), :falls_to(0))
  expect totals_of(result) == (2600, 1400)
  expect result.outlook is :approaching(times) and times.likely == hour(360 + 180)
}

test "a dropout doesn't break up a disk's long cleanup" {
  var readings = each_hour(7000, [(200, 10), (100, -14), (60, 10)])
  readings[250].level = 65_535
  disk = forecast(readings, :rises_to(10_000), dropout_levels: [65_535])
  expect totals_of(disk) == (2600, 1400) and disk.ledger.refills().size == 1
  expect times_of(disk) == exactly(hour(360 + 180))
}

test "a level that rises for half of each day has no refill" {
  days: List<(Size, Int)> = List.filled_by(20, i => (12, [-10, 10][i % 2]))
  result = forecast(each_hour(220, days), :falls_to(0))
  expect result.ledger.refills() == [] and result.outlook == :not_approaching
}

test "no part of a large delivery is negative use, however slow it is" (seed: u64) {
  var rng = random.new(seed)
  (interval, jitter) = ([1, 5, 20, 60, 180][rng.below(5)], rng.below(3))
  (count, pumping, flow) = (rng.between(1, 3), 180 * rng.between(1, 12), rng.between(20, 60))

  // Each delivery takes the last quarter of a round, and puts back what's used earlier in it.
  (round, start, using) = (4 * pumping, 3 * pumping, rng.between(1, 3) * pumping)
  size = flow * pumping / 60
  readings = List.filled_by((count * round + using * 2 / 3) / interval + 2, i => {
    minute = i * interval % round
    level = 50 + size - size * min(minute, using) / using + flow * max(minute - start, 0) / 60
    Reading { at: hour(0) + 1m * (i * interval), level: level + rng.between(0, jitter) }
  })

  // Jitter blurs both ends of a delivery.
  result = forecast(readings, :falls_to(0))
  for i in 0..count {
    (from, to) = (hour(0) + 1m * (i * round + start), hour(0) + 1m * (i * round + round))
    during = result.ledger.steps.filter(step => from < step.to and step.from < to)
    expect (during.sum(step => step.refilled) - size).abs() <= 2 * jitter
  }

  expect result.outlook is :approaching(_)
}

fn refilled_in(readings: [Reading], limit: Limit = :falls_to(0)) -> i128 {
  forecast(readings, limit).ledger.total_refilled()
}

fn refilled_hourly(stretches: [(Size, Int)]) -> i128 { refilled_in(each_hour(400, stretches)) }

test refilled_hourly {
  [(30, -10), (10, 10), (1, 1), (9, -10)]             => 101
  [(30, -10), (10, 10), (9, -10)]                     => 0  // It's a quarter of the range.
  [(30, -10), (10, 10), (1, 0), (9, 10), (9, -10)]    => 0  // It stops for an hour.
  [(30, -10), (20, 10), (11, -10)]                    => 200
  [(30, -10), (20, 10), (10, -10)]                    => 0  // It takes a third of the time.
  [(30, -10), (11, 10), (9, -10), (11, 10), (5, -10)] => 0  // So do these two.
  [(30, -10), (9, 0), (11, 10), (9, 0), (1, -1)]      => 110
  [(30, -10), (11, 10), (9, 0)]                       => 0  // No use comes after it.
  [(9, 0), (20, 10), (50, -10)]                       => 0  // None comes before it.
  [(30, -10), (11, 10), (9, -10), (28, 10)]           => 110
}

fn refilled_by_minute(stretches: [(Size, Int)]) -> i128 {
  refilled_in(each_minute(1000, [(900, -1)] + stretches))
}

test refilled_by_minute {
  [(200, 1), (59, 0), (200, 1), (90, -1)]  => 400
  [(200, 1), (60, 0), (200, 1), (90, -1)]  => 0
  [(200, 1), (5, -1), (200, 1), (90, -1)]  => 395
  [(200, 1), (20, -1), (200, 1), (90, -1)] => 400  // That fall is as large as a refill, so it's use.
  [(200, 1), (1, -2), (200, 1), (1, -2)]   => 0  // Only jitter comes after it.
  [(200, 1), (1, -2), (200, 1), (1, -3)]   => 398
}

test "a long rise has to be over 5% of the limit" {
  (floor, expected) = each((2199, 110), (2200, 0), (-2199, 110), (-2200, 0))
  readings = each_hour(floor + 400, [(30, -10), (11, 10), (9, -10)])
  expect refilled_in(readings, :falls_to(floor)) == expected
}

test "a long rise isn't looked for if the caller gives a smallest refill" {
  readings = each_hour(3000, [(200, -10), (100, 14), (60, -10)])
  expect totals_of(forecast(readings, :falls_to(0), smallest_refill: 100)) == (1200, 0)
}
