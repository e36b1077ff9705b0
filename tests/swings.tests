// Forecasts tanks that swing up and down regularly, and may be losing a little too.
import math { tau }
import random
import untilempty { Forecast, Plan, Reading, Refill, forecast }
import ../src/samples { hour, times_with, whole }

fn minute(count: Int) -> Moment { hour(0) + 1m * count }

fn read_until(last: Int, level_at: fn(Int) -> Int) -> Forecast {
  readings = List.filled_by(last + 1, m => Reading { at: minute(m), level: level_at(m) })
  forecast(readings, :falls_to(0))
}

test "a quick swing doesn't slow a trend" {
  last = each(10_080, 10_085, 10_090)
  :approaching(times) =
    read_until(last, m => 700 - 10 * (m % 20 - 10).abs() - m / 60).outlook else panic("no date")
  expect 300h <= times.early - minute(last) <= 432h
  expect 400h <= times.likely - minute(last) <= 540h
}

test "a plan follows the trend under a quick swing" {
  tank = read_until(10_080, m => 700 - 10 * (m % 20 - 10).abs() - m / 60)
  now = minute(10_080)
  times = times_with(tank, Plan { refills: [Refill { at: now + 24h, amount: 100 }] })
  for i, hours in [531, 532, 533] {
    expect times[i] is some(at) and (at - (now + 1h * hours)).abs() <= 3m
  }
}

test "a quick swing doesn't hide a trend" {
  tank = read_until(10_090, m => 700 - 10 * (m % 20 - 10).abs() - m / 120)
  expect tank.outlook is :approaching(times) and 750h <= times.early - minute(10_090) <= 1032h
}

test "a quick swing doesn't make a trend" {
  tank = read_until(each(10_080, 10_085, 10_090), m => 100 + 10 * (m % 20 - 10).abs())
  expect tank.ledger.refills() == [] and tank.outlook == :not_approaching
}

test "the last rise of a quick swing isn't a refill" {
  tank = read_until(10_090, m => 200 - 10 * (m % 20 - 10).abs())
  expect tank.ledger.refills() == [] and tank.outlook == :not_approaching
}

test "a swing that doesn't divide the day hides no trend" {
  tank = read_until(10_075, m => 700 - 4 * (m % 50 - 25).abs() - m / 60)
  expect tank.outlook is :approaching(times) and 300h <= times.early - minute(10_075) <= 432h
}

test "a regular swing neither makes a trend nor hides one, wherever it's cut off" (seed: u64) {
  set_time_limit(120s)
  var rng = random.new(seed)
  period = [20, 30, 40, 50, 60, 70, 90, 130, 240, 720, 1440][rng.below(11)]
  (interval, is_round, loss) = ([1, 2, 5][rng.below(3)], rng.below(2) == 0, rng.below(3))
  (first, days) = (rng.below(1440), rng.between(3, 12))
  floor = if loss == 0 and period >= 20 * interval { 100 } else { 1000 }
  wave = Wave { period, is_round, loss, floor }
  count = (1440 * days + rng.below(1440)) / interval
  readings = List.filled_by(count + 1, i => Reading {
    at: minute(first + i * interval),
    level: wave.level_at(first + i * interval),
  })

  tank = forecast(readings, :falls_to(0))
  expect tank.ledger.refills() == []
  if loss == 0 {
    expect tank.outlook == :not_approaching
    return
  }

  now = first + count * interval
  var dry = now

  // The gauge's rounding may hide up to 3 of a slow swing, which is too little to be a peak.
  while wave.level_at(dry) > -3 { dry += interval }
  :approaching(times) = tank.outlook else panic("no date")
  expect times.early <= minute(dry)

  // If the swing doesn't divide the day, rounding makes days differ, which the early time allows
  // for.
  expect (if 1440 % period == 0 { times.early } else { times.likely })
    >= minute(now + (dry - now) * 3 / 4)
}

// It swings from `floor` to 100 above that, less `loss` for every two hours.
data Wave { period: Int, is_round: Bool, loss: Int, floor: Int }

fn Wave.level_at(self, m: Int) -> Int {
  phase = F64(m % @period) / F64(@period)
  height = if @is_round { 50.0 + 50.0 * (tau * phase).sin() } else { 200.0 * (phase - 0.5).abs() }
  @floor + whole(height) - @loss * m / 120
}
