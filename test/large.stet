// Forecasts a petabyte disk from two years of readings, one for each minute, and plans for it.
import random
import untilempty { Cycle, Plan, Reading, Refill, forecast }
import zone

const days = 730
const gigabyte = 1_000_000_000

// The disk grows by 1,440 GB a day, and a cleanup each midnight frees 1,000.
fn disk_readings() -> List<Reading> {
  var rng = random.new(1), readings = List<Reading>(), level = 0
  for minute in 1..=days * 1440 {
    level += if minute % 1440 == 0 { -1000 * gigabyte } else { rng.between(0, 2 * gigabyte) }
    readings.push(Reading { at: Moment.from_seconds(1_700_000_000) + 1m * minute, level })
  }

  readings
}

fn main() -> u8 {
  readings = disk_readings()
  latest = readings[readings.size - 1]
  berlin = zone.parse_posix("CET-1CEST,M3.5.0,M10.5.0/3") else panic("the rule is valid")
  disk = forecast(readings, :rises_to(latest.level + 500 * 1440 * gigabyte), Cycle.weekly(berlin))
  :approaching(times) = disk.outlook else panic("no date was given")
  hours_left = (times.likely - latest.at) / 1h
  cleanups = disk.ledger.refills().size
  Console.print("{cleanups} cleanups, and {hours_left} hours left")
  if cleanups != days or (hours_left - 500 * 24).abs() >= 24 { return 1 }

  // With its cleanups it grows by 440 GB a day, and 100,000 more of 1 GB give it 227 days more.
  regular = disk.regular_refills()
  extra =
    List.filled_by(100_000, i => Refill { at: latest.at + 1m * (100_000 - i), amount: gigabyte })
  plan = Plan { refills: regular + extra, full_level: 0 }
  :approaching(planned) = disk.with_plan(plan) else panic("no planned date was given")
  days_left = ((planned.likely else panic("no likely time was given")) - latest.at) / 24h
  order = disk.order_size(plan, latest.at + 1h, until: planned.early + 2400h)
  Console.print(
    "{regular.size} regular cleanups, {days_left} days left, and to last 100 more {order}"
  )
  is_sized = order is :amount(size) and 40_000 < size / gigabyte < 50_000
  if regular.size == 7 and (days_left - 1863).abs() < 10 and is_sized { 0 } else { 1 }
}
