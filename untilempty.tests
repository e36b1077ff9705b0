import ./src/samples {
  berlin, draining, early_of, exactly, hour, hourly, likely_of, moment, office_use, read_every,
  tank_reading, times_of, totals_of,
}

test "README.md's first forecast gives what it shows" {
  readings = read_every(24h, [400, 352, 299, 251, 900, 848, 801])
  result = forecast(readings, :falls_to(0))
  expect totals_of(result) == (248, 649)
  expect likely_of(result) == moment("2027-01-26T03:34:50.322581Z")
  expect result.reorder(72h, readings[6].at) == :due_by(moment("2027-01-22T05:15:58.723140Z"))
}

test "steady use gives one exact time" {
  expect times_of(tank_reading([100, 90, 80])) == exactly(hour(10))
  expect times_of(forecast(hourly([100, 110, 120]), :rises_to(205))) == exactly(hour(10) + 30m)
}

test "time spent empty doesn't slow the rate" {
  expect times_of(tank_reading([20, 10, 0, 0, 0, 0, 0, 100, 90])) == exactly(hour(17))
}

test "time spent empty doesn't slow the rate, even if no reading was taken in it" {
  // It's read daily, but runs dry on the first day of a two-week holiday.
  levels = List.filled_by(10, day => (day, 1000 - 100 * day)) + [(23, 0), (24, 1000), (25, 900)]
  readings = levels.map(((day, level)) => Reading { at: hour(24 * day), level })
  result = forecast(readings, :falls_to(0))
  expect likely_of(result) == hour(24 * 34)
  expect result.ledger.total_used() == 1100
}

test "nothing is learned from use past the limit" {
  var levels = List.filled_by(841, i => 728_000 + 100 * min(i, 720) + 2000 * max(i - 720, 0))
  levels.push(700_000)
  disk = forecast(hourly(levels), :rises_to(800_000))
  expect totals_of(disk) == (312_000, 340_000) and disk.ledger.refills().size == 1
  expect times_of(disk) == exactly(hour(841 + 1000))
}

test "a burst that empties the tank is still learned from" {
  expect tank_reading([100, 100, 100, 0, 100, 100]).outlook is :approaching(_)
  expect likely_of(tank_reading([100, 90, 80, 0, 100])) < hour(14)
}

test "a reading that's sent twice changes nothing" {
  twice = hourly([100, 90, 80]).flat_map(reading => [reading, reading])
  expect times_of(forecast(twice, :falls_to(0))) == exactly(hour(10))
}

test "what's left on Friday night lasts until Monday" {
  week = office_use(120) + List.filled(48, 0)
  readings = draining(week + week + week + office_use(120), 25)
  expect times_of(forecast(readings, :falls_to(0), Cycle.weekly())) == exactly(hour(683) + 30m)
}

test "no date is given unless the level is approaching its limit" {
  expect tank_reading([50, 50, 50]).outlook == :not_approaching
  expect tank_reading([50, 52, 55, 57]).outlook == :not_approaching
  expect tank_reading([50, 50, 90, 90]).outlook == :not_approaching
  expect tank_reading([51, 49, 51, 50, 51, 49]).outlook == :not_approaching
  expect tank_reading([500, 490, 480, 488, 496, 504]).outlook == :not_approaching
  expect forecast(hourly([1, 2, 3]), :rises_to(1 << 50)).outlook == :too_distant
}

fn daily_tank(levels: [Int]) -> Forecast { forecast(read_every(24h, levels), :falls_to(0)) }

test "one day's use gives no date after a month of drifting away" {
  wobble = each(0, 2)
  result = daily_tank([1000] + List.filled_by(30, day => 900 + day + wobble * (day % 2)))
  expect result.outlook == :not_approaching
  expect result.pattern?.since == hour(24 * 15)
}

test "a level that stands still or flickers after one day's use keeps its date" {
  ending = each([900, 900, 900], [900, 900, 901], [900, 901, 902], [901, 900, 901])
  expect daily_tank([1000] + List.filled(27, 900) + ending).outlook is :approaching(_)
}

test "use that comes once a month keeps its date, though the level drifts away in between" {
  levels = List.filled_by(each(32..120), day => 1000 + day - 100 * day.ceil_div(30))
  expect daily_tank(levels).outlook is :approaching(_)
}

test "a draining tank gets a date even if refills hide half of its cycle" {
  // The odd hours are only seen once, when the gauge wobbles, so the rates add up to less than 0.
  readings = draining([1, -2] + List.filled_by(39, i => [1, -10][i % 2]), 500)
  result = forecast(readings, :falls_to(0), Cycle(2, 1h), smallest_refill: 10)

  // A net 19 was used in the 22 hours that were watched.
  at = hour(41) + 22h * 500 / 19
  expect times_of(result) == [at, at, none]
}

test "a slow trend under large swings may be too distant, but is still an approach" {
  swings = List.filled_by(252, i => if i % 24 < 12 { 101 } else { -99 })
  expect forecast(draining(swings, 5000), :falls_to(0)).outlook is :approaching(_)
  expect forecast(draining(swings, 1 << 50), :falls_to(0)).outlook == :too_distant
}

test "a level that will reach its limit on its next swing gets a date" {
  // Each day it eases back by 1,188, and then comes 1,212 nearer. The history ends in between.
  swings = List.filled_by(252, i => if i % 24 < 12 { -99 } else { 101 })
  expect likely_of(forecast(draining(swings, 1212), :falls_to(0))) == hour(264)
}

test "a new habit replaces an old one" {
  result =
    forecast(draining(List.filled(720, each(-5, 1)) + List.filled(96, 10), 500), :falls_to(0))
  expect times_of(result) == exactly(hour(866))
  expect result.pattern?.since == hour(720)
  expect result.ledger.steps.size == 816
}

test "the early time allows for growth" {
  growing = forecast(draining(List.filled_by(672, i => 100 + i / 24), 31_800), :falls_to(0))
  expect hour(672 + 216) < early_of(growing) <= hour(672 + 241)

  steady = forecast(draining(List.filled(672, 100), 31_800), :falls_to(0))
  expect times_of(steady) == exactly(hour(672 + 318))
}

test "a leak brings the early time forward, even in quiet hours" {
  result = forecast(draining(office_use(720) + [100, 100], 500), :falls_to(0))
  (early, likely) = (early_of(result), likely_of(result))
  expect early == hour(727) and likely > hour(820)
  expect result.reorder(24h, hour(722)) == :overdue
}

test "a surge gets a date even if the level had been drifting away" {
  result = forecast(draining(List.filled(720, -1) + [100, 100], 500), :falls_to(0))
  expect times_of(result) == [hour(727), hour(727), none]
}

test "a level at or past its limit needs only one reading" {
  expect tank_reading([0]).outlook == :reached
  expect tank_reading([15, 5, -5]).outlook == :reached
  expect forecast(hourly([100]), :rises_to(100)).outlook == :reached
}

test "a forecast needs two steps of ordinary use" {
  result = tank_reading([100, 90, 500][..each(0..=3)])
  expect result.outlook == :too_few_readings and result.pattern is none
}

expect forecast(hourly([9, 8]).reversed(), :falls_to(0)) fails BadReading {
  index: 1,
  flaw: :out_of_order,
}

test "an order is due one delivery before the early time" {
  result = tank_reading([900, 890, 875, 866, 854])
  (early, likely) = (early_of(result), likely_of(result))
  expect early < likely
  expect result.reorder(24h, hour(4)) == :due_by(early - 24h)
  expect result.reorder(24h, early - 24h) == :due_by(early - 24h)
  expect result.reorder(24h, early - 24h + 1us) == :overdue
}

expect tank_reading([5, 0]).reorder(0s, hour(1)) == :overdue
expect tank_reading([5, 5, 5]).reorder(24h, hour(2)) == :not_needed
expect tank_reading([5]).reorder(24h, hour(0)) == :unknown

// Gaps run from a microsecond to about two years.
fn spaced(history: [(u16, u8, Int)]) -> List<Reading> {
  var at = hour(0), readings = List<Reading>()
  for (gap, scale, level) in history {
    at += 1us * (Int(gap) + 1) * 10.pow(scale % 10)
    readings.push(Reading { at, level })
  }

  readings
}

// Each of these has an opposite.
type Level = Int where it > Int.min_value()

test "a disk is a tank upside down" (history: List<(u16, u8, Level)>, floor: Level) {
  readings = spaced(history.map(((gap, scale, level)) => (gap, scale, Int(level))))
  mirrored = readings.map(reading => Reading { ..reading, level: -reading.level })
  (falling, rising) = (forecast(readings, :falls_to(floor)), forecast(mirrored, :rises_to(-floor)))
  expect falling.outlook == rising.outlook and falling.ledger == rising.ledger
}

test "sending any reading twice changes no outlook" (history: List<(u16, u8, Int)>, copied: u8) {
  readings = spaced(history)
  if readings.is_empty() { return }
  at = Int(copied) % readings.size
  twice = readings[..at + 1] + readings[at..]
  expect forecast(twice, :falls_to(0)).outlook == forecast(readings, :falls_to(0)).outlook
}

test "a level that keeps falling is never called safe" (history: List<(u16, u8, Int)>) {
  var readings = spaced(history)
  for i in reverse 0..readings.size {
    readings[i].level = (readings.get(i + 1)?.level else 0) + 1 + readings[i].level.floor_mod(100)
  }

  if readings.size >= 3 {
    expect forecast(readings, :falls_to(0)).outlook is :approaching(_)
  }
}

test "readings may span the whole calendar" {
  readings = [
    Reading { at: input.calendar_start, level: Int.max_value() },
    Reading { at: hour(0), level: 0 },
    Reading { at: input.calendar_end - 1us, level: -1 },
  ]

  expect forecast(readings, :falls_to(Int.min_value()), Cycle.daily(berlin())).outlook
    == :too_distant
}

test "the same readings a cycle later give the same forecast a cycle later" (
  moves: List<(u8, i8)>,
  parts: u8,
  part_length: u8,
) {
  unit = each(1us, 1m)
  cycle = Cycle(Int(parts) + 1, unit * (Int(part_length) + 1))
  var readings = hourly([2000])
  for (gap, used) in moves {
    last = readings[readings.size - 1]
    readings.push(Reading { at: last.at + unit * (Int(gap) + 1), level: last.level - used })
  }

  shift = cycle.length()
  shifted = readings.map(reading => Reading { ..reading, at: reading.at + shift })
  (first, second) =
    (forecast(readings, :falls_to(0), cycle), forecast(shifted, :falls_to(0), cycle))
  if first.outlook is :approaching(times) {
    expect times_of(second)
      == [times.early + shift, times.likely + shift, times.late.map(late => late + shift)]
  } else {
    expect second.outlook == first.outlook
  }
}

expect whole_units(41.73, 1000) == 41_730
expect whole_units(-0.26, 10) == -3
expect whole_units(0.0 / 0.0, 10) is none
expect whole_units(1e18, 10) is none
