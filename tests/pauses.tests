// Forecasts tanks that are used for a while, and then stand still.
import random
import untilempty { Cycle, Forecast, Plan, Reading, forecast }
import ../src/samples {
  after, draining, early_of, early_with, hour, hourly, levels_from, likely_of, office_use, once,
  tank_reading, tank_using, times_of,
}

test "a tank that's no longer used gets no date" {
  readings = draining(office_use(720) + List.filled(14 * 24, 0), 500)
  expect forecast(readings, :falls_to(0)).outlook == :not_approaching
}

// It used 10 an hour for a month, and has had 300 left for this many hours.
fn idle_tank(hours: Size) -> Forecast {
  forecast(draining(List.filled(720, 10) + List.filled(hours, 0), 300), :falls_to(0))
}

test "a long weekend doesn't make a nearly empty tank safe" {
  idle = each(60, 71, 72, 13 * 24, 14 * 24 - 1)
  result = idle_tank(idle)
  expect early_of(result) <= hour(720 + idle + 30)
  expect result.reorder(48h, hour(720 + idle)) == :overdue
}

expect idle_tank(each(14, 15) * 24).outlook == :not_approaching

test "a flicker doesn't make a pause begin again" {
  flicker = List.filled(each(5, 30, 50, 131, 300), 0) + each([-1, 1], [1, -1])
  uses = List.filled(720, 10) + flicker + List.filled(15 * 24 - flicker.size, 0)
  expect forecast(draining(uses, 300), :falls_to(0)).outlook == :not_approaching
}

test "a pause is learned from along with the habit before it" {
  result = idle_tank(80)
  expect result.pattern?.since == hour(0)
  expect (likely_of(result) - hour(833)).abs() < 1h
}

test "a pause in a weekly cycle lasts for three weeks" {
  (idle, is_dated) = each((21 * 24 - 1, true), (21 * 24, false))
  readings = draining(List.filled(2016, 10) + List.filled(idle, 0), 300)
  expect (forecast(readings, :falls_to(0), Cycle.weekly()).outlook is :approaching(_)) == is_dated
}

test "a refill doesn't end a pause" {
  idle = List.filled(72, 0)
  result = forecast(draining(List.filled(720, 10) + idle + [-900] + idle, 1200), :falls_to(0))
  expect early_of(result) <= hour(865 + 120)
}

test "a pause doesn't take away a date that came from a surge" {
  readings = draining(List.filled(720, -1) + [100, 100] + List.filled(each(24, 200), 0), 500)
  result = forecast(readings, :falls_to(0))
  expect early_of(result) == readings[readings.size - 1].at + 5h and times_of(result)[2] is none
}

test "a pause doesn't turn an old setback into a drift" {
  // Once it has stood still for long enough, the setback is most of the later half's movement.
  uses = List.filled(200, 10) + List.filled(10, -10) + [10, 10] + List.filled(each(24..336), 0)
  expect forecast(draining(uses, 300), :falls_to(0)).outlook is :approaching(_)
}

test "standing still never takes a date away, or gives more time than there was" (seed: u64) {
  var rng = random.new(seed)
  hours = [1, 8, 24, 168][rng.below(4)]
  cycle = Cycle(hours, 1h)

  // Use is steady, uneven, jittery or in bursts.
  (least, most, odds) = [(10, 10, 1), (0, 20, 1), (-9, 11, 1), (50, 150, 30)][rng.below(4)]
  uses = List.filled_by(rng.between(1, 700), _ => if rng.below(odds) == 0 {
    rng.between(least, most)
  } else {
    0
  })

  // A jittery level may be in a pause already. If that could become a stop, a large use ends it.
  idle = hours * rng.between(1, max(14 * 24 / hours, 3) - 1)
  last = if least < 0 and uses.size + idle >= 14 * 24 { 1000 } else { most }
  levels = levels_from(uses + [last], rng.between(1, 5000))
  :approaching(before) = tank_reading(levels, cycle).outlook else return
  paused = tank_reading(levels + List.filled(idle, levels[levels.size - 1]), cycle)
  expect early_of(paused) <= before.early + 1h * idle
}

test "a pause ends in the date that the old pattern gives, though the gauge jitters" (seed: u64) {
  var rng = random.new(seed)
  day = List.filled_by(24, _ => rng.between(0, 40))
  (used_for, idle) = (rng.between(5 * 24, 40 * 24), rng.between(24, 14 * 24 - 1))
  still = levels_from(List.filled_by(used_for, i => day[i % 24]), rng.between(50, 3000))

  // In the pause the gauge flickers now and then, jitters all the time, or swings with the weather.
  (size, kind) = (rng.between(1, 5), rng.below(3))
  levels = still + List.filled_by(
    idle,
    i => still[used_for] + match kind {
      0 => if rng.below(50) == 0 { 1 - 2 * rng.below(2) } else { 0 }
      1 => rng.between(-size, size)
      else => size * (6 - ((i + 6) % 24 - 12).abs()) / 3
    },
  )

  var dry = used_for + idle, left = levels[dry]
  while left > 0 {
    left -= day[dry % 24]
    dry += 1
  }

  expect early_of(tank_reading(levels)) <= hour(dry)
}

test "a level that has stopped or drifts away still gets no date" (seed: u64) {
  var rng = random.new(seed)
  (jitter, drift) = (rng.below(3), rng.below(3))
  days = if drift == 0 { rng.between(15, 30) } else { rng.between(5, 30) }
  levels = levels_from(List.filled(720, 10), 300)
    + List.filled_by(days * 24, i => 300 + drift * i + rng.between(-jitter, jitter))
  expect tank_reading(levels).outlook == :not_approaching
}

// The shop goes from 9,300 to 300 in 720 hours. It's next read at hour 1,008, and then stands
// still.
fn shop_after_gap(level: Int, last: Int, has_dropouts: Bool) -> Forecast {
  before = levels_from(List.filled_by(720, i => if 8 <= i % 24 < 18 { 30 } else { 0 }), 300)
  levels = before + List.filled(287, 65_535) + List.filled(last - 1007, level)
  readings = hourly(levels).filter(reading => has_dropouts or reading.level != 65_535)
  forecast(readings, :falls_to(0), dropout_levels: [65_535])
}

test "a gap with a delivery in it doesn't turn a pause into a stop" {
  last = each(1080, 1320)
  expect early_of(shop_after_gap(1500, last, each(false, true))) <= hour(last + 114)
}

test "a pause still becomes a stop after a gap" {
  (level, last) = each((1500, 1368), (300, 1080))
  expect shop_after_gap(level, last, each(false, true)).outlook == :not_approaching
}

test "no time around a refill counts toward a stop" (seed: u64) {
  var rng = random.new(seed)
  (cycle, longest) = if rng.below(2) == 0 { (Cycle.daily(), 336) } else { (Cycle.weekly(), 504) }
  (flicker, idle) = (rng.below(2), longest - rng.between(1, 100))
  var readings = draining(List.filled(2016, 10), 300)
  var now = 2016, level = 300
  for i in 1..=idle {
    if rng.below(100) == 0 {
      now += rng.between(1, 1000)
      level += 1000
      readings.push(Reading { at: hour(now), level: level + flicker * ((i - 1) % 2) })
    }

    now += 1
    readings.push(Reading { at: hour(now), level: level + flicker * (i % 2) })
  }

  result = forecast(readings, :falls_to(0), cycle)
  expect early_of(result) <= hour(now) + 6m * (level + flicker)
}

test "the early time doesn't jump when use resumes" {
  hours = each(1, 2)
  uses = List.filled(720, 10) + List.filled(284, 0) + List.filled(hours, 10)
  (result, now) = (forecast(draining(uses, 320 - 10 * hours), :falls_to(0)), hour(uses.size))
  expect early_of(result) <= now + 1h * (32 - hours)
  expect result.reorder(48h, now) == :overdue
}

test "a shop that reopened on Friday is expected to be busy on Monday" {
  uses = List.filled_by(1184, i => {
    is_open = i % 168 < 120 and 8 <= i % 24 < 18 and not (672 <= i < 1104)
    if is_open { 30 } else { 0 }
  })

  result = forecast(draining(uses, 100), :falls_to(0), Cycle.weekly())
  expect early_of(result) <= hour(1184) + 200m
  expect result.reorder(48h, hour(1184)) == :overdue
}

test "a tank that takes up its old habit again doesn't run dry before the early time" (seed: u64) {
  var rng = random.new(seed)
  (hours, jitter) = ([8, 24, 168][rng.below(3)], rng.below(3))
  habit = List.filled_by(hours, _ => rng.between(20, 60))
  var uses = List.filled_by(hours * rng.between(4, 20), i => habit[i % hours])

  // Use may pause again before it has been back for long.
  for _ in 0..rng.between(1, 2) {
    uses += List.filled(rng.between(hours + 1, 600), 0)
    for _ in 0..rng.between(1, [3, 3 * hours][rng.below(2)]) { uses.push(habit[uses.size % hours]) }
  }

  if rng.below(3) == 0 { uses += List.filled(rng.between(hours + 1, 330), 0) }
  levels = levels_from(uses, rng.between(50, 3000)).map(level => level + rng.between(0, jitter))
  var dry = uses.size, left = levels[dry]
  while left > 0 {
    left -= habit[dry % hours]
    dry += 1
  }

  expect early_of(tank_reading(levels, Cycle(hours, 1h))) <= hour(dry)
}

// The tank uses 10 an hour for a month, and stands still for ten days before this. It ends
// with 300.
fn hours_left_after(stretches: [(Size, Int)]) -> Int? {
  uses = List.filled(720, 10)
    + List.filled(240, 0)
    + stretches.flat_map(((hours, used)) => List.filled(hours, used))
  :approaching(times) = tank_reading(levels_from(uses, 300)).outlook else return none
  (times.early - hour(uses.size)) / 1h
}

test hours_left_after {
  [(72, 2)]                    => 30
  [(96, 2)]                    => 150  // It's a new habit.
  [(200, 0), (1, 10)]          => 30
  [(1, 10), (335, 0)]          => 30
  [(1, 10), (24, 0), (1, 10)]  => 30
  [(2, 10), (48, -1)]          => none  // It's drifting away.
  [(100, 0), (1, -1), (1, 2)]  => none  // A flicker isn't use.
  [(100, 0), (1, -5), (1, 10)] => none
}

test "the early time allows for a pause to end" {
  idle = tank_using(List.filled(720, 10) + List.filled(72, 0), 300)
  expect early_with(idle, Plan { refills: [once(500, 12)] }) is some(early)
    and after(12) < early <= after(80)
  expect idle.outlook is :approaching(times)
    and early_with(idle, Plan { refills: [once(500, 31)] }) == times.early
}

test "plans and orders go by the habit before a pause that use has just ended" {
  resumed = tank_using(List.filled(720, 10) + List.filled(284, 0) + [10, 10], 300)
  expect early_with(resumed, Plan { refills: [once(500, 24)] }) == after(80)
  expect early_with(resumed, Plan { refills: [once(500, 31)] }) == after(30)
  expect resumed.order_size(Plan {}, after(24), until: after(100)) == :amount(700)
}
