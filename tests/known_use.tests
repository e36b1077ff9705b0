// Forecasts tanks whose use is known exactly, so that there's one right answer however they're
// read.
import random
import untilempty { Cycle, Reading, forecast }
import ../src/samples { hour, hourly, likely_of }

test "a slow trend is dated wherever in its swing the history begins and ends" (
  half_swing: List<i8>,
  start: u8,
  extra_hours: u8,
  left: u8,
) {
  // The second half of each cycle undoes the first, apart from 1 an hour.
  uses = half_swing.map(used => Int(used) + 1) + half_swing.map(used => 1 - Int(used))
  if uses.is_empty() { return }
  now = Int(start) + max(3 * uses.size, 130) + Int(extra_hours)
  var levels: List<Int> = [0]
  for i in 0..now { levels.push(levels[i] - uses[i % uses.size]) }
  floor = (levels.min() else 0) - 1 - Int(left)
  readings = hourly(levels)

  var dry = now, level = levels[now]
  while level > floor {
    level -= uses[dry % uses.size]
    dry += 1
  }

  cycle = Cycle(uses.size, 1h)
  result = forecast(readings[Int(start)..], :falls_to(floor), cycle, smallest_refill: 1000)
  expect hour(dry - 1) < likely_of(result) <= hour(dry)
}

test "a steady tank keeps its pace, however long it has stood empty between readings" (
  visits: List<(u8, Bool)>,
  pace: u8,
  reserve: u8,
) {
  // It's empty at 0, and its limit may be above that. A full one lasts for 100 hours.
  per_hour = Int(pace) + 1
  floor = per_hour * (Int(reserve) % 50)
  full = 100 * per_hour
  var now = 0, level = full, readings: List<Reading> = [Reading { at: hour(0), level: full }]
  for (gap, is_refilled) in visits + [(0, true), (0, false), (0, false)] {
    now += Int(gap) + 1
    is_rising = is_refilled and level < full
    level = if is_rising { full } else { max(level - per_hour * (Int(gap) + 1), 0) }
    readings.push(Reading { at: hour(now), level })
  }

  result = forecast(readings, :falls_to(floor), smallest_refill: 1)
  expect (likely_of(result) - hour(now + (level - floor) / per_hour)).abs() < 1s
}

test "use that grows steadily doesn't run dry before the early time" (seed: u64) {
  var rng = random.new(seed)
  day = List.filled_by(24, _ => rng.between(1, 10))
  (pace, growth) = (rng.between(10, 200), rng.between(0, 10))
  (now, lasts) = (24 * rng.between(3, 40), rng.between(1, 60 * 24))

  // Each day uses the same amount more than the one before it.
  uses = List.filled_by(now + lasts, i => day[i % 24] * (pace + growth * (i / 24)))
  var level = uses.sum(), readings = List<Reading>()
  for i in 0..=now {
    readings.push(Reading { at: hour(i), level })
    level -= uses[i]
  }

  :approaching(times) = forecast(readings, :falls_to(0)).outlook else panic("no date was given")
  expect times.early <= hour(now + lasts)
  expect growth > 0 or times.early == hour(now + lasts)
}

test "use that repeats exactly has exact times, however coarse it is" (seed: u64) {
  var rng = random.new(seed)
  (odds, most) = (rng.between(1, 30), [1, 3, 100][rng.below(3)])
  var day = List.filled_by(24, _ => if rng.below(odds) == 0 { rng.between(1, most) } else { 0 })
  day[rng.below(24)] = 1

  var level = 100_000, readings = List<Reading>()
  for i in 0..=rng.between(72, 720) {
    readings.push(Reading { at: hour(i), level })
    level -= day[i % 24]
  }

  :approaching(times) =
    forecast(readings, :falls_to(level - 200)).outlook else panic("no date was given")
  expect times.early == times.likely and times.late == times.likely
}
