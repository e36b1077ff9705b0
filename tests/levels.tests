// Levels for the tests of plans to share. Each is read hourly, and last at midnight.
import random
import untilempty { Cycle, Forecast, Plan, PlannedOutlook, Reading, Refill, forecast }

// Returns the time that's this many hours after the last reading, on Friday 8 January 2027.
pub fn after(hours: Int) -> Moment { Moment.from_seconds(1_799_366_400) + 1h * hours }

pub fn once(amount: Int, hour: Int) -> Refill { Refill { at: after(hour), amount } }

pub fn repeating(amount: Int, hour: Int) -> Refill {
  Refill { ..once(amount, hour), repeats: true }
}

// Returns the readings of a tank that uses these amounts, and ends with `left` in it.
pub fn draining(uses: [Int], left: Int, last: Moment = after(0)) -> List<Reading> {
  var readings: List<Reading> = [Reading { at: last, level: left }]
  for i, used in uses.reversed() {
    readings.push(Reading { at: last - 1h * (i + 1), level: readings[i].level + used })
  }

  readings.reversed()
}

pub fn tank_of(uses: [Int], left: Int, cycle: Cycle = Cycle.daily()) -> Forecast {
  forecast(draining(uses, left), :falls_to(0), cycle) catch _ { panic("the readings are in order") }
}

pub fn tank() -> Forecast { tank_of(List.filled(720, 10), 300) }

pub fn shop() -> Forecast {
  tank_of(List.filled_by(720, i => if 8 <= i % 24 < 18 { 30 } else { 0 }), 450)
}

// The early, likely and late times.
pub fn times_in(outlook: PlannedOutlook) -> List<Moment?> {
  if outlook is :covered { return [none, none, none] }
  :approaching(times) = outlook else panic("the forecast has no date")
  [times.early, times.likely, times.late]
}

pub fn times_with(level: Forecast, plan: Plan) -> List<Moment?> {
  times_in(level.with_plan(plan) catch e { panic("{e}") })
}

pub fn early_with(level: Forecast, plan: Plan) -> Moment? { times_with(level, plan)[0] }

pub fn exactly(at: Moment) -> List<Moment?> { [at, at, at] }

// Returns a month of about 10 an hour, which is steady, uneven, jittery, swinging, growing or in
// bursts. It may end in a surge or a pause.
pub fn drawn_uses(edit rng: random.Rng) -> List<Int> {
  kind = rng.below(6)
  days = List.filled_by(30, _ => rng.between(-4, 4))
  uses = List.filled_by(720, i => match kind {
    0 => 10
    1 => if 8 <= i % 24 < 18 { 24 + days[i / 24] } else { 0 }
    2 => rng.between(-10, 30)
    3 => days[i / 24] + if i % 24 < 12 { 40 } else { -20 }
    4 => 5 + i / 72 + days[i / 24]
    else => if rng.below(10) == 0 { 100 } else { 0 }
  })

  match rng.below(5) {
    0 => uses + [300, 300]
    1 => uses + List.filled(rng.between(24, 200), 0)
    2 => uses + List.filled_by(rng.between(48, 200), i => [1, -1, 0, 0][i % 4])
    else => uses
  }
}
