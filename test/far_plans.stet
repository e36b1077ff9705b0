// Follows plans with many repeats to the year 9999, on a clock that changes twice a year.
import untilempty { Cycle, Plan, Reading, Refill, forecast }
import zone

const last = Moment.from_seconds(1_799_366_400)

// The tank uses about 1,000 an hour, on uneven days that don't grow.
fn tank_readings() -> List<Reading> {
  var readings = List<Reading>(), level = 3_000_000
  for hour in -2016..=0 {
    readings.push(Reading { at: last + 1h * hour, level })
    level -= [1050, 1000, 1020, 980, 950][(hour + 2016) / 24 % 5]
  }

  readings
}

fn main() -> u8 {
  berlin = zone.parse_posix("CET-1CEST,M3.5.0,M10.5.0/3") else panic("the rule is valid")
  cycles: List<Cycle> = [Cycle.daily(), Cycle.daily(berlin), Cycle.weekly(berlin)]
  for cycle in cycles {
    tank = forecast(tank_readings(), :falls_to(0), cycle)
    refills =
      List.filled_by(cycle.parts, i => Refill { at: last + 1h * i, amount: 1100, repeats: true })
    began = Clock.monotonic()
    outlook = tank.with_plan(Plan { refills, full_level: 1_000_000 })
    taken = Clock.monotonic() - began
    Console.print("{refills.size} repeats took {taken}")
    if outlook is not :covered or taken > 20s { return 1 }
  }

  0
}
