// Forecasts tanks whose use is known exactly, so that there's one right answer however they're
// read.
import random
import untilempty { Cycle, Forecast, Ledger, Reading, forecast }
import ../src/samples { each_minute, hour, hourly, likely_of, tank_reading }

test "a slow trend is dated wherever in its swing the history begins and ends" (
  half_swing: List<i8>,
  start: u8,
  extra_hours: u8,
  left: u8,
) {
  // The second half of each cycle undoes the first, apart from 1 an hour.
  uses = half_swing.map(used => Int(used) + 1) + half_swing.map(used => 1 - Int(used))
  if uses.is_empty() { return }
  now = Int(start) + max(3 * uses.size, 130) + Int(extra_hours)
  var levels: List<Int> = [0]
  for i in 0..now { levels.push(levels[i] - uses[i % uses.size]) }
  floor = (levels.min() else 0) - 1 - Int(left)
  readings = hourly(levels)

  var dry = now, level = levels[now]
  while level > floor {
    level -= uses[dry % uses.size]
    dry += 1
  }

  cycle = Cycle(uses.size, 1h)
  result = forecast(readings[Int(start)..], :falls_to(floor), cycle, smallest_refill: 1000)
  expect hour(dry - 1) < likely_of(result) <= hour(dry)
}

test "a steady tank keeps its pace, however long it has stood empty between readings" (
  visits: List<(u8, Bool)>,
  pace: u8,
  reserve: u8,
) {
  // It's empty at 0, and its limit may be above that. A full one lasts for 100 hours.
  per_hour = Int(pace) + 1
  floor = per_hour * (Int(reserve) % 50)
  full = 100 * per_hour
  var now = 0, level = full, readings: List<Reading> = [Reading { at: hour(0), level: full }]
  for (gap, is_refilled) in visits + [(0, true), (0, false), (0, false)] {
    now += Int(gap) + 1
    is_rising = is_refilled and level < full
    level = if is_rising { full } else { max(level - per_hour * (Int(gap) + 1), 0) }
    readings.push(Reading { at: hour(now), level })
  }

  result = forecast(readings, :falls_to(floor), smallest_refill: 1)
  expect (likely_of(result) - hour(now + (level - floor) / per_hour)).abs() < 1s
}

test "a refill isn't taken off the use, wherever in it the readings fall" (
  deliveries: List<(u8, u8, u8)>,
  pace: u8,
) {
  per_hour = Int(pace) + 10
  var levels: List<Int> = [1_000_000]
  for (hours, head, tail) in deliveries.first_items(10) {
    for _ in 0..Int(hours) + 4 { levels.push(levels[levels.size - 1] - per_hour) }
    for part in [Int(head), 100_000, Int(tail)] { levels.push(levels[levels.size - 1] + part) }
  }

  // A sliver of 1 or 2 can't be told from a gauge's flicker.
  expect tank_reading(levels).ledger.steps.all(step => step.used >= -2)
}

test "top-ups that are logged before and after are all found" (visits: List<(u8, u8)>, pace: u8) {
  // Each top-up takes under half an hour, and puts back 4% to 100% of the tank.
  per_hour = Int(pace) + 1
  full = 600 * per_hour
  var at = hour(0), readings: List<Reading> = [Reading { at: hour(0), level: full }]
  for (gap, filling) in visits + [(0, 0), (0, 0)] {
    hours = 24 + 2 * Int(gap)
    at += 1h * hours
    readings.push(Reading { at, level: full - per_hour * hours })
    at += 7s * (Int(filling) + 1)
    readings.push(Reading { at, level: full })
  }

  result = forecast(readings, :falls_to(0))
  expect result.ledger.refills().size == visits.size + 2
  expect (likely_of(result) - (at + 600h)).abs() < 1s
}

test "deliveries are found, however often the tank is read" (seed: u64) {
  var rng = random.new(seed)
  interval = [5, 10, 30, 60, 300, 900][rng.below(6)]
  jitter = F64(rng.below(3))
  (start, pumping) = (rng.between(3600, 20 * 3600), rng.between(60, 5400))

  // It uses 10 an hour for two days, and on each of them 1,500 is pumped in.
  var readings = List<Reading>()
  for second in 0..=48 * 3600 by interval {
    pumped = [start, start + 24 * 3600].sum(at => (second - at).clamp(0, pumping)) * 1500 / pumping
    error = (jitter * rng.normal()).round().to_int() else panic("it's small")
    level = 1000 - second / 360 + pumped + error
    readings.push(Reading { at: hour(0) + 1s * second, level })
  }

  // Use is hidden while the pump runs, and jitter blurs both ends of that time.
  result = forecast(readings, :falls_to(0))
  expect (result.ledger.total_refilled() - 3000).abs() < 100
  expect (likely_of(result) - hour(400)).abs() < 60h
}

// Says whether the ledger has just what was used and what was pumped in.
fn is_exact(result: Forecast, stretches: [(Size, Int)]) -> Bool {
  result.ledger.total_used() == stretches.sum(((minutes, gain)) => minutes * max(-gain, 0))
    and result.ledger.refills().size == stretches.count(((_, gain)) => gain > 0)
}

test "whatever is used between deliveries is counted" (seed: u64) {
  var rng = random.new(seed), stretches: List<(Size, Int)> = [(rng.between(1440, 1500), -1)]
  for _ in 0..rng.between(2, 3) {
    stretches.push((rng.between(50, 90), rng.between(7, 8)))
    stretches.push((rng.between(5, 10), -rng.between(2, 10)))
  }

  stretches.push((600, -1))
  expect is_exact(forecast(each_minute(2000, stretches), :falls_to(0)), stretches)
}

test "a refill that hourly readings show is found among more frequent ones" (seed: u64) {
  var rng = random.new(seed), level = rng.between(600, 5000), readings = List<Reading>()
  (pace, lump) = (rng.between(1, 60), [1, 10][rng.below(2)])
  pumping = rng.between(1, [20, 120, 1200][rng.below(3)])
  (start, flow) = (rng.between(0, 1440), rng.between(1, 50))

  // It's used in lumps for three days, and the pump runs on the first two.
  for minute in 0..=72 * 60 {
    readings.push(Reading { at: hour(0) + 1m * minute, level })
    level += if 0 <= minute - start < 2880 and (minute - start) % 1440 < pumping {
      flow
    } else {
      lump * (minute * pace / (60 * lump) - (minute + 1) * pace / (60 * lump))
    }
  }

  interval = [1, 2, 5, 10, 15, 30][rng.below(6)]
  (found, by_hour) = (ledger_at(interval, readings).refills(), ledger_at(60, readings))
  for shown in by_hour.refills() {
    // Long rises that take up a third of the history may seem not to, if they're only read hourly.
    if 3 * 2 * pumping >= 72 * 60 and shown.to - shown.from > 1h { continue }
    inside = found.filter(refill => refill.from < shown.to and shown.from < refill.to)

    // A sliver beside a single jump may be left out, if it's too small to be a refill itself.
    expect inside.sum(refill => refill.refilled) > shown.refilled - by_hour.smallest_refill
  }
}

fn ledger_at(minutes: Int, readings: [Reading]) -> Ledger {
  taken = readings.chunks(minutes).map(chunk => chunk[0])
  forecast(taken, :falls_to(0)).ledger
}

test "a rise is all refill if it gains the caller's size in an hour, and otherwise none is" (
  seed: u64,
) {
  var rng = random.new(seed), stretches: List<(Size, Int)> = [(rng.between(1, 200), -1)]
  size = rng.between(1, 1000)
  var refilled = 0
  for _ in 0..3 {
    // The pump changes its flow as it goes, and may start or end with a trickle.
    flows: List<(Size, Int)> = List.filled_by(
      rng.between(1, 3),
      _ => (rng.between(1, 90), 1 + rng.below([3, 30, 600][rng.below(3)])),
    )
    levels = each_minute(2000, flows).map(reading => reading.level)
    best_hour = List.filled_by(levels.size, i => levels[i] - levels[max(i - 60, 0)]).max() else 0
    if best_hour >= size { refilled += levels[levels.size - 1] - levels[0] }
    stretches += flows + [(rng.between(60, 200), -rng.below(3))]
  }

  result = forecast(each_minute(2000, stretches), :falls_to(0), smallest_refill: size)
  expect result.ledger.total_refilled() == refilled
}

test "use that grows steadily doesn't run dry before the early time" (seed: u64) {
  var rng = random.new(seed)
  day = List.filled_by(24, _ => rng.between(1, 10))
  (pace, growth) = (rng.between(10, 200), rng.between(0, 10))
  (now, lasts) = (24 * rng.between(3, 40), rng.between(1, 60 * 24))

  // Each day uses the same amount more than the one before it.
  uses = List.filled_by(now + lasts, i => day[i % 24] * (pace + growth * (i / 24)))
  var level = uses.sum(), readings = List<Reading>()
  for i in 0..=now {
    readings.push(Reading { at: hour(i), level })
    level -= uses[i]
  }

  :approaching(times) = forecast(readings, :falls_to(0)).outlook else panic("no date was given")
  expect times.early <= hour(now + lasts)
  expect growth > 0 or times.early == hour(now + lasts)
}

test "use that repeats exactly has exact times, however coarse it is" (seed: u64) {
  var rng = random.new(seed)
  (odds, most) = (rng.between(1, 30), [1, 3, 100][rng.below(3)])
  var day = List.filled_by(24, _ => if rng.below(odds) == 0 { rng.between(1, most) } else { 0 })
  day[rng.below(24)] = 1

  var level = 100_000, readings = List<Reading>()
  for i in 0..=rng.between(72, 720) {
    readings.push(Reading { at: hour(i), level })
    level -= day[i % 24]
  }

  :approaching(times) =
    forecast(readings, :falls_to(level - 200)).outlook else panic("no date was given")
  expect times.early == times.likely and times.late == times.likely
}
