// Passes over the readings of a gauge that fails now and then.
import random
import untilempty { BadReading, Forecast, Plan, Reading, Refill, Step, forecast }
import ../src/samples {
  after, draining, drawn_uses, exactly, hour, hourly, once, tank_reading, times_of, times_with,
}

// Returns hourly readings of these levels, but for the faults, which are each an hour and a level.
fn gauged(levels: [Int], faults: [(Int, Int)]) -> List<Reading> {
  var readings = hourly(levels)
  for (at, level) in faults { readings[at].level = level }
  readings
}

// The tank falls by 10 an hour, from 5,000 to 2,600.
fn faulty_tank(faults: [(Int, Int)], named: [Int]) -> Forecast {
  readings = gauged(List.filled_by(241, i => 5000 - 10 * i), faults)
  forecast(readings, :falls_to(0), dropout_levels: named)
}

fn refills_of(result: Forecast) -> List<i128> { result.ledger.refills().map(step => step.refilled) }

test "a stray 0 is passed over if it's named" {
  result = faulty_tank([(100, 0)], [0])
  expect result.passed_over == [100]
  expect result.ledger.total_used() == 2400 and refills_of(result) == []
  expect times_of(result) == exactly(hour(500))
}

test "a stray 0 is believed if it isn't named" {
  result = each(faulty_tank([(100, 0)], []), faulty_tank([(100, 0)], [-1, 1]))
  expect result.passed_over == []
  expect result.ledger.total_used() == 6390 and refills_of(result) == [3990]
}

test "levels are named in any order, and dropouts may come first or in a row" {
  faults = [(0, 0), (50, 0), (51, 0), (52, 0), (200, 65_535)]
  result = each(faulty_tank(faults, [65_535, 0]), faulty_tank(faults, [0, 65_535, 0]))
  expect result.passed_over == [0, 50, 51, 52, 200]
  expect result.ledger.total_used() == 2390 and refills_of(result) == []
  expect times_of(result) == exactly(hour(500))

  partly = faulty_tank(faults, [0])
  expect partly.passed_over == [0, 50, 51, 52] and refills_of(partly) == [62_525]
}

test "times, plans and orders go by the last reading that's believed" {
  result = faulty_tank([(239, 65_535), (240, 65_535)], [65_535])
  expect result.passed_over == [239, 240] and result.ledger.total_used() == 2380
  expect times_of(result) == exactly(hour(500))
  expect result.reorder(48h, hour(240)) == :due_by(hour(452))

  expect times_with(result, Plan { refills: [Refill { at: hour(239), amount: 500 }] })
    == exactly(hour(550))
  expect times_with(result, Plan { refills: [Refill { at: hour(238), amount: 500 }] })
    == exactly(hour(500))
  expect result.order_size(Plan {}, hour(239), until: hour(550)) == :amount(500)
  expect result.order_size(Plan {}, hour(238), until: hour(550)) fails :arrival_too_soon
}

test "a dropout doesn't add to the refill that it falls in" {
  levels = List.filled_by(241, i => 5000 - 10 * i + if i > 100 { 2000 } else { 0 })
  result = forecast(gauged(levels, [(101, 0)]), :falls_to(0), dropout_levels: [0])
  expect result.ledger.refills()
    == [Step { from: hour(100), to: hour(102), used: 0, refilled: 1980 }]
  expect times_of(result) == exactly(hour(700))
}

test "dropouts at noon aren't a regular cleanup" {
  levels = List.filled_by(721, i => 400_000 + 1000 * i - 21_600 * ((i + 21) / 24))
  readings = gauged(levels, [(660, 0), (684, 0), (708, 0)])
  disk = forecast(readings, :rises_to(1_000_000), dropout_levels: [0])
  expect times_of(disk) == exactly(hour(1248))
  expect disk.regular_refills() == [Refill { at: hour(723), amount: 21_600, repeats: true }]
  expect times_with(disk, Plan { refills: disk.regular_refills() }) == exactly(hour(5978) + 24m)
}

test "dropouts don't count toward the readings that a forecast needs" {
  some_left = tank_reading([500, 65_535, 480], dropout_levels: [65_535])
  expect some_left.outlook == :too_few_readings
  expect some_left.passed_over == [1] and some_left.ledger.total_used() == 20

  none_left = tank_reading([65_535, 65_535, 65_535], dropout_levels: [65_535])
  expect none_left.outlook == :too_few_readings and none_left.passed_over == [0, 1, 2]
}

test "a dropout is refused like any other reading" {
  readings = [(0, 500), (1, 0), (3, 470), (2, 0), (4, 460)].map(((at, level)) => Reading {
    at: hour(at),
    level,
  })

  expect forecast(readings, :falls_to(0), dropout_levels: [0]) fails BadReading {
    index: 3,
    flaw: :out_of_order,
  }

  expect forecast(hourly([500]) + hourly([0]), :falls_to(0), dropout_levels: [0]) fails BadReading {
    index: 1,
    flaw: :conflicting,
  }
}

test "a tank that runs dry is told so, even if 0 is named" {
  dry = tank_reading([30, 20, 10, 0, 0], dropout_levels: [0])
  expect dry.outlook == :reached and dry.reorder(0s, hour(4)) == :overdue
  expect dry.with_plan(Plan {}) == :reached
  expect dry.passed_over == [3, 4] and dry.ledger.total_used() == 20

  // It may have burst, or been dry all along, or its gauge may have failed since.
  expect tank_reading([500, 500, 500, 0], dropout_levels: [0]).outlook == :reached
  expect tank_reading([0, 0, 0], dropout_levels: [0]).outlook == :reached
  expect tank_reading([30, 20, 10, 0, 65_535], dropout_levels: [0, 65_535]).outlook == :reached
  expect tank_reading([30, 20, 10, 0, 65_535], dropout_levels: [65_535]).outlook == :reached
  expect forecast(hourly([70, 80, 90, 255]), :rises_to(100), dropout_levels: [255]).outlook
    == :reached
}

test "a dropout at the limit is forgotten once a reading is believed" {
  expect times_of(faulty_tank([(239, 0)], [0])) == exactly(hour(500))
  expect times_of(faulty_tank([(238, 0), (240, 65_535)], [0, 65_535])) == exactly(hour(500))
}

test "a gauge that has failed for longer than the tank would last leaves an order overdue" {
  result = tank_reading([30, 20, 10] + List.filled(10, 65_535), dropout_levels: [65_535])
  expect times_of(result) == exactly(hour(3)) and result.reorder(0s, hour(12)) == :overdue
}

test "a gauge that died while the level was steady never calls for an order" {
  result = tank_reading(List.filled(101, 500) + List.filled(1900, 65_535), dropout_levels: [65_535])
  expect result.outlook == :not_approaching and result.reorder(48h, hour(2000)) == :not_needed
  expect result.passed_over == List.filled_by(1900, i => 101 + i)
}

// Each fault is how many of the readings come after it, and the level that the gauge reports.
fn interrupted(readings: [Reading], faults: [(u16, Int)]) -> List<Reading> {
  var all = List<Reading>()
  for i in 0..=readings.size {
    at = readings.get(i)?.at else after(1)
    for k, (position, level) in faults {
      if (readings.size - position).floor_mod(readings.size + 1) == i {
        all.push(Reading { at: at - 1us * (faults.size - k), level })
      }
    }

    if i < readings.size { all.push(readings[i]) }
  }

  all
}

test "dropouts are as if they'd never been taken, unless the last ones are at the limit" (
  seed: u16,
  faults: List<(u16, Int)>,
) {
  var rng = random.new(Int(seed))
  var uses = drawn_uses(edit rng)
  for day in 0..uses.size / 24 { uses[24 * day + 2] -= 150 * (seed % 2) }
  sound = draining(uses, 3000, last: after(0))
  strays = faults.filter(((_, level)) => sound.all(reading => reading.level != level))
  named = strays.map(((_, level)) => level)
  readings = interrupted(sound, strays)

  result = forecast(readings, :falls_to(0), dropout_levels: named)
  expected = forecast(sound, :falls_to(0))
  expect result.passed_over.map(i => readings[i]) == readings.filter(r => named.has(r.level))
  expect result.ledger == expected.ledger and result.pattern?.rates == expected.pattern?.rates
  expect result.regular_refills() == expected.regular_refills()
  if readings.any(reading => reading.at > after(0) and reading.level <= 0) {
    expect result.outlook == :reached
    return
  }

  plan = Plan { refills: [once(900, 1)] + result.regular_refills() }
  expect result.outlook == expected.outlook and result.with_plan(plan) == expected.with_plan(plan)
  expect result.order_size(plan, after(1), until: after(2000))
    == expected.order_size(plan, after(1), until: after(2000))
}

test "naming levels that no reading has changes nothing" (levels: List<Int>, named: List<Int>) {
  result = tank_reading(levels, dropout_levels: named.filter(level => not levels.has(level)))
  expected = forecast(hourly(levels), :falls_to(0))
  expect result.passed_over == []
  expect result.outlook == expected.outlook and result.ledger == expected.ledger
}
