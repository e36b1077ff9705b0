// Forecasts made-up tanks, and then lets them run dry to see how the forecasts did.
import random
import untilempty { Cycle, Limit, Plan, Reading, Refill, forecast }
import ../src/samples { hour, whole }

// `interval` is the most hours between readings, and `unevenness` how much days differ.
table Habit | days: Int | interval: Int | unevenness: F64 | jitter: F64 | burst_odds: Int {
  regular   | 28        | 1             | 0.25            | 0.0         | 1
  brief     | 4         | 1             | 0.25            | 0.0         | 1
  jittery   | 28        | 1             | 0.25            | 60.0        | 1
  by_hand   | 60        | 72            | 0.25            | 0.0         | 1
  bursty    | 28        | 1             | 0.0             | 0.0         | 10
}

// `carryover` is the correlation of one day's pace with the last one's, and `growth` is by the day.
table Days     | carryover: F64 | growth: F64 {
  independent  | 0.0            | 0.0
  like_weather | 0.8            | 0.0
  growing      | 0.0            | 0.01
}

// Returns the use in each hour of 200 days, which starts at about 2,000 a day.
fn uses_of(habit: Habit, days: Days, edit rng: random.Rng) -> List<Int> {
  var uses = List<Int>(), swing = 0.0
  for day in 0..200 {
    swing = days.carryover * swing + (1.0 - days.carryover.powi(2)).sqrt() * rng.normal()
    pace = max(1.0 + habit.unevenness * swing, 0.0) * (1.0 + days.growth).powi(day)
    for i in 0..24 {
      usual = if 8 <= i < 18 { 170.0 } else { 20.0 }
      uses.push(
        if rng.below(habit.burst_odds) == 0 { whole(usual * pace) * habit.burst_odds } else { 0 }
      )
    }
  }

  uses
}

// Returns a tank's readings, and the end of the hour in which it runs dry once its refills stop.
fn run_tank(habit: Habit, days: Days, seed: Int, plan: Plan = Plan {}) -> (List<Reading>, Moment) {
  var rng = random.new(seed), readings = List<Reading>(), next_reading = 0
  var level = rng.between(10_000, 40_000)
  for i, used in uses_of(habit, days, edit rng) {
    if next_reading <= habit.days * 24 {
      if level < 5000 { level = 40_000 }
      if i == next_reading {
        readings.push(Reading { at: hour(i), level: level + whole(habit.jitter * rng.normal()) })

        next_reading += rng.between(1, habit.interval)
      }
    }

    for refill in plan.refills {
      if refill.at == hour(i) {
        level = max(level, min(level + refill.amount, plan.full_level else Int.max_value()))
      }
    }

    level -= used
    if level <= 0 { return (readings, hour(i + 1)) }
  }

  panic("the tank never ran dry")
}

// Counts how many of 400 tanks ran dry before the early time, before the likely one, and after the
// late one.
fn score(habit: Habit, days: Days, cycle: Cycle) -> (Int, Int, Int) {
  var before_early = 0, before_likely = 0, after_late = 0
  for seed in 0..400 {
    (readings, dry) = run_tank(habit, days, seed)
    :approaching(times) =
      forecast(readings, :falls_to(0), cycle).outlook else panic("no date for {seed}")
    if dry < times.early { before_early += 1 }
    if dry < times.likely { before_likely += 1 }
    if times.late is some(late) and dry - 1h > late { after_late += 1 }
  }

  (before_early, before_likely, after_late)
}

test "about nine tanks in ten run dry between the early and late times" {
  (habit, cycle) =
    each(Habit.all.map(habit => (habit, Cycle.daily())) + [(Habit.regular, Cycle.weekly())])

  (before_early, before_likely, after_late) = score(habit, :independent, cycle)
  expect 4 <= before_early <= 32
  expect 160 <= before_likely <= 240
  expect 4 <= after_late <= 32
}

test "few tanks run dry before the early time, though use grows or comes in spells" {
  (before_early, _, _) = score(:regular, each(Days.like_weather, Days.growing), Cycle.daily())
  expect before_early <= 60
}

test "the early time leaves most of the time that's really left, if days are independent" {
  habit = each(Habit.regular, Habit.jittery, Habit.by_hand)
  var roomy = 0
  for seed in 0..400 {
    (readings, dry) = run_tank(habit, :independent, seed)
    now = readings[readings.size - 1].at
    :approaching(times) = forecast(readings, :falls_to(0)).outlook else panic("no date for {seed}")
    if (times.early - now) * 4 > (dry - now) * 3 { roomy += 1 }
  }

  expect roomy > 200
}

// The delivery comes after this many quarters of the time to the early one.
table Delivery | quarters: Int | amount: Int | full_level: Int? {
  roomy        | 2             | 20_000      | none
  last_minute  | 4             | 5000        | none
  overflowing  | 2             | 90_000      | 40_000
  nearly_full  | 3             | 30_000      | 40_000
  small_tank   | 4             | 90_000      | 10_000
}

// Counts how many of 400 tanks ran dry before the early time of a plan with this delivery.
fn score_plan(habit: Habit, days: Days, cycle: Cycle, delivery: Delivery) -> Int {
  var before_early = 0
  for seed in 0..400 {
    (readings, _) = run_tank(habit, days, seed)
    now = readings[readings.size - 1].at
    tank = forecast(readings, :falls_to(0), cycle)
    :approaching(unplanned) = tank.outlook else panic("no date for {seed}")
    at = (now + (unplanned.early - now) * delivery.quarters / 4).round_down(1h)
    plan = Plan {
      refills: [Refill { at: max(at, now + 1h), amount: delivery.amount }],
      full_level: delivery.full_level,
    }

    :approaching(times) = tank.with_plan(plan) else panic("no planned date for {seed}")
    if run_tank(habit, days, seed, plan).1 < times.early { before_early += 1 }
  }

  before_early
}

test "at most one tank in ten runs dry before the early time, with a booked delivery" {
  set_time_limit(120s)
  (habit, cycle) =
    each(Habit.all.map(habit => (habit, Cycle.daily())) + [(Habit.regular, Cycle.weekly())])
  expect 4 <= score_plan(habit, :independent, cycle, each(Delivery.all)) <= 40
}

// These four keep README.md true, so if a figure moves, better or worse, change it there too.
test "days that follow each other worsen the odds of a daily cycle, and a weekly one mends them" {
  (cycle, percent) = each((Cycle.daily(), 11), (Cycle.weekly(), 4))
  (before_early, _, _) = score(:regular, :like_weather, cycle)
  expect (before_early - 4 * percent).abs() <= 12
}

test "growth in use worsens the odds of either cycle" {
  (cycle, percent) = each((Cycle.daily(), 11), (Cycle.weekly(), 11))
  (before_early, _, _) = score(:regular, :growing, cycle)
  expect (before_early - 4 * percent).abs() <= 12
}

test "a delivery worsens the odds where they were already poor" {
  (habit, days, cycle, percent) = each(
    (Habit.regular, Days.like_weather, Cycle.daily(), 17),
    (Habit.regular, Days.growing, Cycle.daily(), 16),
    (Habit.brief, Days.independent, Cycle.weekly(), 16),
  )

  expect (score_plan(habit, days, cycle, :small_tank) - 4 * percent).abs() <= 12
}

test "a weekly cycle is too sure of when the next burst will come" {
  (cycle, percent) = each((Cycle.daily(), 3), (Cycle.weekly(), 13))
  var before_early = 0
  for seed in 0..400 {
    // A burst comes about once a day, and the first one after four weeks empties the tank.
    var rng = random.new(seed), readings = List<Reading>(), level = 0, dry = 673
    for i in 0..=672 {
      if rng.below(24) == 0 { level -= 100 }
      readings.push(Reading { at: hour(i), level })
    }

    while rng.below(24) != 0 { dry += 1 }
    :approaching(times) =
      forecast(readings, :falls_to(level - 50), cycle).outlook else panic("no date for {seed}")
    if hour(dry) < times.early { before_early += 1 }
  }

  expect (before_early - 4 * percent).abs() <= 12
}

test "jitter alone gets no date, unless a few readings happen to line up" {
  (count, most_dated) = each((10, 4), (24, 1), (100, 0), (1000, 0))
  var rng = random.new(count), dated = 0
  for _ in 0..200 {
    readings =
      List.filled_by(count, i => Reading { at: hour(i), level: 5000 + whole(10.0 * rng.normal()) })

    if forecast(readings, :falls_to(0)).outlook is not :not_approaching { dated += 1 }
  }

  expect dated <= most_dated
}

test "jitter gets no date, however near its limit the level is" (seed: u64) {
  var rng = random.new(seed)
  size = rng.between(100, 100_000)
  (jitter, sign) = (rng.between(1, size / 40), 1 - 2 * rng.below(2))
  gap = jitter + rng.between(1, size / 10)

  // The limit may be on either side of 0, and the level on either side of the limit.
  (limit, level): (Limit, Int) = if rng.below(2) == 0 {
    (:rises_to(sign * size), sign * size - gap)
  } else {
    (:falls_to(sign * size), sign * size + gap)
  }

  interval = [1m, 1h][rng.below(2)]
  readings = List.filled_by(720, i => Reading {
    at: hour(0) + interval * i,
    level: level + rng.between(-jitter, jitter),
  })

  result = forecast(readings, limit)
  expect result.ledger.refills().is_empty() and result.outlook == :not_approaching
}
