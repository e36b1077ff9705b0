// The times, readings and forecasts that tests share.
import random
import time
import untilempty { Cycle, Forecast, Plan, Reading, Refill, Step, forecast }
import zone

// Returns a time counted from the midnight that began Monday 4 January 2027 in UTC.
pub fn hour(count: Int) -> Moment { Moment.from_seconds(1_799_020_800) + 1h * count }

// Tests of plans count from their last reading, which is at the midnight that began that Friday.
pub fn after(hours: Int) -> Moment { hour(96 + hours) }

pub fn moment(text: Str) -> Moment { time.parse(text) else panic("not a time") }

// Its clocks go forward at 01:00 UTC on 28 March 2027, and back on 31 October.
pub fn berlin() -> zone.Zone {
  zone.parse_posix("CET-1CEST,M3.5.0,M10.5.0/3") else panic("the rule is valid")
}

pub fn is_close(a: F64, b: F64) -> Bool { (a - b).abs() < 1e-6 }

pub fn whole(amount: F64) -> Int { amount.round().to_int() else panic("the amount is small") }

// An office uses 10 an hour from 09:00 to 17:00, and nothing otherwise.
pub fn office_use(hours: Size) -> List<Int> {
  List.filled_by(hours, i => if 9 <= i % 24 < 17 { 10 } else { 0 })
}

// Returns a month of about 10 an hour, which is steady, uneven, jittery, swinging, growing or in
// bursts. It may end in a surge or a pause.
pub fn drawn_uses(edit rng: random.Rng) -> List<Int> {
  kind = rng.below(6)
  days = List.filled_by(30, _ => rng.between(-4, 4))
  uses = List.filled_by(720, i => match kind {
    0 => 10
    1 => if 8 <= i % 24 < 18 { 24 + days[i / 24] } else { 0 }
    2 => rng.between(-10, 30)
    3 => days[i / 24] + if i % 24 < 12 { 40 } else { -20 }
    4 => 5 + i / 72 + days[i / 24]
    else => if rng.below(10) == 0 { 100 } else { 0 }
  })

  match rng.below(5) {
    0 => uses + [300, 300]
    1 => uses + List.filled(rng.between(24, 200), 0)
    2 => uses + List.filled_by(rng.between(48, 200), i => [1, -1, 0, 0][i % 4])
    else => uses
  }
}

// Returns a step for each hour, with these amounts of use.
pub fn hourly_steps(uses: [Int]) -> List<Step> {
  List.filled_by(uses.size, i => Step {
    from: hour(i),
    to: hour(i + 1),
    used: uses[i],
    refilled: 0,
  })
}

// Returns the levels of a tank that uses these amounts, and ends with `left` in it.
pub fn levels_from(uses: [Int], left: Int) -> List<Int> {
  var levels: List<Int> = [left + uses.sum()]
  for i, used in uses { levels.push(levels[i] - used) }

  levels
}

pub fn hourly(levels: [Int]) -> List<Reading> { read_every(1h, levels) }

pub fn read_every(interval: Duration, levels: [Int], first: Moment = hour(0)) -> List<Reading> {
  List.filled_by(levels.size, i => Reading { at: first + interval * i, level: levels[i] })
}

// Returns those levels as hourly readings. They begin at hour 0, unless the last one's time is
// given.
pub fn draining(uses: [Int], left: Int, last: Moment? = none) -> List<Reading> {
  read_every(1h, levels_from(uses, left), last.map(at => at - 1h * uses.size) else hour(0))
}

// Each stretch is a number of minutes, and how far the level rises in each of them.
pub fn each_minute(start: Int, stretches: [(Size, Int)]) -> List<Reading> {
  read_every(1m, levels_along(start, stretches))
}

// This is the same in hours.
pub fn each_hour(start: Int, stretches: [(Size, Int)]) -> List<Reading> {
  read_every(1h, levels_along(start, stretches))
}

fn levels_along(start: Int, stretches: [(Size, Int)]) -> List<Int> {
  uses = stretches.flat_map(((count, gain)) => List.filled(count, -gain))
  levels_from(uses, start - uses.sum())
}

// Forecasts a tank from its level at each hour.
pub fn tank_reading(
  levels: [Int],
  cycle: Cycle = Cycle.daily(),
  dropout_levels: [Int] = [],
) -> Forecast {
  forecast(hourly(levels), :falls_to(0), cycle, none, dropout_levels)
}

// Forecasts a tank from its use in each hour, up to `after(0)`.
pub fn tank_using(uses: [Int], left: Int, cycle: Cycle = Cycle.daily()) -> Forecast {
  readings = draining(uses, left, last: after(0))
  forecast(readings, :falls_to(0), cycle) catch _ { panic("the readings are in order") }
}

pub fn steady_tank() -> Forecast { tank_using(List.filled(720, 10), 300) }

pub fn shop() -> Forecast {
  tank_using(List.filled_by(720, i => if 8 <= i % 24 < 18 { 30 } else { 0 }), 450)
}

// Returns the totals of use and of refills.
pub fn totals_of(result: Forecast) -> (i128, i128) {
  (result.ledger.total_used(), result.ledger.total_refilled())
}

// Returns the early, likely and late times.
pub fn times_of(result: Forecast) -> List<Moment?> {
  :approaching(times) = result.outlook else panic("no date was given")
  [times.early, times.likely, times.late]
}

pub fn early_of(result: Forecast) -> Moment { times_of(result)[0] else panic("there's always one") }

pub fn likely_of(result: Forecast) -> Moment {
  times_of(result)[1] else panic("there's always one")
}

pub fn exactly(at: Moment) -> List<Moment?> { [at, at, at] }

pub fn once(amount: Int, hours: Int) -> Refill { Refill { at: after(hours), amount } }

pub fn repeating(amount: Int, hours: Int) -> Refill {
  Refill { ..once(amount, hours), repeats: true }
}

// Returns the same three times with a plan, and none of them if the level is covered.
pub fn times_with(level: Forecast, plan: Plan) -> List<Moment?> {
  outlook = level.with_plan(plan) catch e { panic("{e}") }
  if outlook is :covered { return [none, none, none] }
  :approaching(times) = outlook else panic("the forecast has no date")
  [times.early, times.likely, times.late]
}

pub fn early_with(level: Forecast, plan: Plan) -> Moment? { times_with(level, plan)[0] }
