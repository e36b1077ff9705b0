// Forecasts tanks that are used for a while, and then stand still.
import random
import untilempty { Cycle, Outlook, Reading, forecast }
import ../src/samples { draining, levels_from }

fn time_at(hour: Int) -> Moment { Moment.epoch() + 1h * hour }

// Each of these is read every hour.
fn outlook_of(levels: [Int], cycle: Cycle = Cycle.daily()) -> Outlook {
  readings = List.filled_by(levels.size, hour => Reading { at: time_at(hour), level: levels[hour] })
  forecast(readings, :falls_to(0), cycle).outlook
}

fn early_time(outlook: Outlook) -> Moment {
  :approaching(times) = outlook else panic("no date was given")
  times.early
}

test "standing still never takes a date away, or gives more time than there was" (seed: u64) {
  var rng = random.new(seed)
  hours = [1, 8, 24, 168][rng.below(4)]
  cycle = Cycle(hours, 1h)

  // Use is steady, uneven, jittery or in bursts.
  (least, most, odds) = [(10, 10, 1), (0, 20, 1), (-9, 11, 1), (50, 150, 30)][rng.below(4)]
  uses = List.filled_by(rng.between(1, 700), _ => if rng.below(odds) == 0 {
    rng.between(least, most)
  } else {
    0
  })

  // A jittery level may be in a pause already. If that could become a stop, a large use ends it.
  idle = hours * rng.between(1, max(14 * 24 / hours, 3) - 1)
  last = if least < 0 and uses.size + idle >= 14 * 24 { 1000 } else { most }
  levels = levels_from(uses + [last], rng.between(1, 5000))
  :approaching(before) = outlook_of(levels, cycle) else return
  after = outlook_of(levels + List.filled(idle, levels[levels.size - 1]), cycle)
  expect early_time(after) <= before.early + 1h * idle
}

test "a pause ends in the date that the old pattern gives, though the gauge jitters" (seed: u64) {
  var rng = random.new(seed)
  day = List.filled_by(24, _ => rng.between(0, 40))
  (used_for, idle) = (rng.between(5 * 24, 40 * 24), rng.between(24, 14 * 24 - 1))
  still = levels_from(List.filled_by(used_for, hour => day[hour % 24]), rng.between(50, 3000))

  // In the pause the gauge flickers now and then, jitters all the time, or swings with the weather.
  (size, kind) = (rng.between(1, 5), rng.below(3))
  levels = still + List.filled_by(
    idle,
    hour => still[used_for] + match kind {
      0 => if rng.below(50) == 0 { 1 - 2 * rng.below(2) } else { 0 }
      1 => rng.between(-size, size)
      else => size * (6 - ((hour + 6) % 24 - 12).abs()) / 3
    },
  )

  var dry = used_for + idle, left = levels[dry]
  while left > 0 {
    left -= day[dry % 24]
    dry += 1
  }

  expect early_time(outlook_of(levels)) <= time_at(dry)
}

test "a level that has stopped or drifts away still gets no date" (seed: u64) {
  var rng = random.new(seed)
  (jitter, drift) = (rng.below(3), rng.below(3))
  days = if drift == 0 { rng.between(15, 30) } else { rng.between(5, 30) }
  levels = levels_from(List.filled(720, 10), 300)
    + List.filled_by(days * 24, hour => 300 + drift * hour + rng.between(-jitter, jitter))
  expect outlook_of(levels) == :not_approaching
}

// The shop goes from 9,300 to 300 in 720 hours. It's next read at hour 1,008, and then stands
// still.
fn shop_after_gap(level: Int, last: Int, has_dropouts: Bool) -> Outlook {
  before = levels_from(List.filled_by(720, hour => if 8 <= hour % 24 < 18 { 30 } else { 0 }), 300)
  levels = before + List.filled(287, 65_535) + List.filled(last - 1007, level)
  all = List.filled_by(levels.size, hour => Reading { at: time_at(hour), level: levels[hour] })
  readings = all.filter(reading => has_dropouts or reading.level != 65_535)
  forecast(readings, :falls_to(0), dropout_levels: [65_535]).outlook
}

test "a gap with a delivery in it doesn't turn a pause into a stop" {
  last = each(1080, 1320)
  expect early_time(shop_after_gap(1500, last, each(false, true))) <= time_at(last + 114)
}

test "a pause still becomes a stop after a gap" {
  (level, last) = each((1500, 1368), (300, 1080))
  expect shop_after_gap(level, last, each(false, true)) == :not_approaching
}

test "no time around a refill counts toward a stop" (seed: u64) {
  var rng = random.new(seed)
  (cycle, longest) = if rng.below(2) == 0 { (Cycle.daily(), 336) } else { (Cycle.weekly(), 504) }
  (flicker, idle) = (rng.below(2), longest - rng.between(1, 100))
  levels = levels_from(List.filled(2016, 10), 300)
  var readings = List.filled_by(2017, hour => Reading { at: time_at(hour), level: levels[hour] })
  var now = 2016, level = 300
  for hour in 1..=idle {
    if rng.below(100) == 0 {
      now += rng.between(1, 1000)
      level += 1000
      readings.push(Reading { at: time_at(now), level: level + flicker * ((hour - 1) % 2) })
    }

    now += 1
    readings.push(Reading { at: time_at(now), level: level + flicker * (hour % 2) })
  }

  outlook = forecast(readings, :falls_to(0), cycle).outlook
  expect early_time(outlook) <= time_at(now) + 6m * (level + flicker)
}

test "the early time doesn't jump when use resumes" {
  hours = each(1, 2)
  uses = List.filled(720, 10) + List.filled(284, 0) + List.filled(hours, 10)
  (result, now) =
    (forecast(draining(uses, 320 - 10 * hours), :falls_to(0)), samples.hour(uses.size))
  expect early_time(result.outlook) <= now + 1h * (32 - hours)
  expect result.reorder(48h, now) == :overdue
}

test "a shop that reopened on Friday is expected to be busy on Monday" {
  uses = List.filled_by(1184, hour => {
    is_open = hour % 168 < 120 and 8 <= hour % 24 < 18 and not (672 <= hour < 1104)
    if is_open { 30 } else { 0 }
  })

  result = forecast(draining(uses, 100), :falls_to(0), Cycle.weekly())
  expect early_time(result.outlook) <= samples.hour(1184) + 200m
  expect result.reorder(48h, samples.hour(1184)) == :overdue
}

test "a tank that takes up its old habit again doesn't run dry before the early time" (seed: u64) {
  var rng = random.new(seed)
  (hours, jitter) = ([8, 24, 168][rng.below(3)], rng.below(3))
  habit = List.filled_by(hours, _ => rng.between(20, 60))
  var uses = List.filled_by(hours * rng.between(4, 20), hour => habit[hour % hours])

  // Use may pause again before it has been back for long.
  for _ in 0..rng.between(1, 2) {
    uses += List.filled(rng.between(hours + 1, 600), 0)
    for _ in 0..rng.between(1, [3, 3 * hours][rng.below(2)]) { uses.push(habit[uses.size % hours]) }
  }

  if rng.below(3) == 0 { uses += List.filled(rng.between(hours + 1, 330), 0) }
  levels = levels_from(uses, rng.between(50, 3000)).map(level => level + rng.between(0, jitter))
  var dry = uses.size, left = levels[dry]
  while left > 0 {
    left -= habit[dry % hours]
    dry += 1
  }

  expect early_time(outlook_of(levels, Cycle(hours, 1h))) <= time_at(dry)
}

// The tank uses 10 an hour for a month, and stands still for ten days before this. It ends
// with 300.
fn hours_left_after(stretches: [(Size, Int)]) -> Int? {
  uses = List.filled(720, 10)
    + List.filled(240, 0)
    + stretches.flat_map(((hours, used)) => List.filled(hours, used))
  :approaching(times) = outlook_of(levels_from(uses, 300)) else return none
  (times.early - time_at(uses.size)) / 1h
}

test hours_left_after {
  [(72, 2)]                    => 30
  [(96, 2)]                    => 150  // It's a new habit.
  [(200, 0), (1, 10)]          => 30
  [(1, 10), (335, 0)]          => 30
  [(1, 10), (24, 0), (1, 10)]  => 30
  [(2, 10), (48, -1)]          => none  // It's drifting away.
  [(100, 0), (1, -1), (1, 2)]  => none  // A flicker isn't use.
  [(100, 0), (1, -5), (1, 10)] => none
}
