// Tries drawn plans on drawn levels, for the rules that must always hold.
import random
import untilempty { Cycle, Forecast, Plan, Refill }
import ../src/samples { after, berlin, drawn_uses, early_with, once, tank_using, times_with }

fn drawn_cycle(edit rng: random.Rng) -> Cycle {
  [Cycle.daily(), Cycle.daily(berlin()), Cycle.weekly(), Cycle(3, 8h, offset: 6h)][rng.below(4)]
}

fn drawn_tank(edit rng: random.Rng) -> Forecast {
  tank_using(drawn_uses(edit rng), rng.between(1, 2000), drawn_cycle(edit rng))
}

fn drawn_refill(edit rng: random.Rng) -> Refill {
  repeats = rng.below(3) == 0
  amount = rng.between(1, if repeats { 100 } else { 1000 })
  Refill { at: after(0) + 20m * rng.between(-30, 500), amount, repeats }
}

fn drawn_plan(edit rng: random.Rng) -> Plan {
  Plan {
    refills: List.filled_by(rng.below(5), _ => drawn_refill(edit rng)),
    full_level: if rng.below(3) == 0 { none } else { rng.between(1, 2000) },
  }
}

fn adding(plan: Plan, refill: Refill) -> Plan { Plan { ..plan, refills: plan.refills + [refill] } }

fn is_no_sooner(time: Moment?, other: Moment?) -> Bool {
  at = time else return true
  other is some(bound) and at >= bound
}

test "an empty plan gives the forecast's times" (seed: u64) {
  var rng = random.new(seed)
  level = drawn_tank(edit rng)
  :approaching(times) = level.outlook else return
  expected: List<Moment?> = [times.early, times.likely, times.late]
  expect times_with(level, Plan {}) == expected
}

test "a refill moves the early time only if it comes by then" (seed: u64) {
  var rng = random.new(seed)
  (level, plan) = (drawn_tank(edit rng), drawn_plan(edit rng))
  if level.outlook is not :approaching(_) { return }
  early = early_with(level, plan) else return
  late = Refill { ..drawn_refill(edit rng), at: early + [1us, 1m, 30h][rng.below(3)] }
  expect early_with(level, adding(plan, late)) == early
  if early > after(0) and plan.full_level is none {
    expect early_with(level, adding(plan, Refill { at: early, amount: 500 })) != early
  }
}

test "no refill makes a time sooner, and their order doesn't matter" (seed: u64) {
  var rng = random.new(seed)
  (level, plan) = (drawn_tank(edit rng), drawn_plan(edit rng))
  if level.outlook is not :approaching(_) { return }
  var more = adding(plan, drawn_refill(edit rng))
  (before, planned) = (times_with(level, plan), times_with(level, more))
  for i in 0..3 { expect is_no_sooner(planned[i], before[i]) }

  rng.shuffle(edit more.refills)
  expect times_with(level, more) == planned
}

test "a larger delivery never makes a time sooner, even where it begins to overflow" (seed: u64) {
  var rng = random.new(seed)
  level = tank_using(drawn_uses(edit rng), 1000)
  if level.outlook is not :approaching(_) { return }
  var before = times_with(level, Plan {})
  for amount in 1..1500 by 25 {
    planned =
      times_with(level, Plan { refills: [once(amount, 48), once(300, 90)], full_level: 1200 })
    for i in 0..3 { expect is_no_sooner(planned[i], before[i]) }
    before = planned
  }
}

test "a refill that's in time is as good as having had that much more" (seed: u64) {
  var rng = random.new(seed)
  (uses, cycle) = (drawn_uses(edit rng), drawn_cycle(edit rng))
  (left, amount) = (rng.between(2000, 3000), rng.between(1, 1000))
  :approaching(fuller) = tank_using(uses, left + amount, cycle).outlook else return
  planned = times_with(tank_using(uses, left, cycle), Plan { refills: [once(amount, 1)] })
  expected: List<Moment?> = [fuller.early, fuller.likely, fuller.late]
  for i, time in expected {
    expect if time is some(at) {
      planned[i] is some(found) and (found - at).abs() < 1ms
    } else {
      planned[i] is none
    }
  }
}

fn lasts(level: Forecast, plan: Plan, at: Moment, amount: Int, until: Moment) -> Bool {
  ordered = if amount == 0 { plan } else { adding(plan, Refill { at, amount }) }
  is_no_sooner(early_with(level, ordered), until)
}

test "an order is the least that lasts as long as was asked" (seed: u64) {
  var rng = random.new(seed)
  (level, plan) = (drawn_tank(edit rng), drawn_plan(edit rng))
  if level.outlook is not :approaching(_) { return }
  (arrival, until) = (after(0) + 20m * rng.between(1, 300), after(0) + 20m * rng.between(-9, 900))
  at = min(arrival, early_with(level, plan) else arrival)
  order = level.order_size(plan, arrival, until)
  if order == :amount(0) {
    expect lasts(level, plan, at, 0, until)
  } else if order is :amount(amount) | :too_late(amount) {
    expect (order is :too_late(_)) == (at < arrival)
    expect at == after(0) or lasts(level, plan, at, amount, until)
    expect not lasts(level, plan, at, amount - 1, until)
  } else {
    expect order == :wont_fit and plan.full_level is not none
    expect not lasts(level, plan, at, 1 << 50, until)
  }
}

test "a repeat gives the same times as its deliveries do, booked one by one" (seed: u64) {
  set_time_limit(120s)
  var rng = random.new(seed)
  level = tank_using(drawn_uses(edit rng), rng.between(1000, 30_000), Cycle(2, 1h))
  if level.outlook is not :approaching(_) { return }

  // Two repeats come to a little more or less than is used.
  total = (level.pattern?.average_rate() else 0.0) * 2.0 * (0.9 + 0.3 * rng.float())
  both = total.to_int_clamped(2, 1000)
  repeats = [(both / 2, 20m), (both - both / 2, 10m * rng.between(1, 12))]
  full_level = if rng.below(3) == 0 { none } else { some(rng.between(1000, 40_000)) }
  refills = repeats.map(((amount, wait)) => Refill { at: after(0) + wait, amount, repeats: true })
  booked = refills.flat_map(first => List.filled_by(6000, lap => Refill {
    at: first.at + 2h * lap,
    amount: first.amount,
  }))

  repeated = times_with(level, Plan { refills, full_level })
  for i, time in times_with(level, Plan { refills: booked, full_level }) {
    if time is some(at) and at < after(12_000) {
      expect repeated[i] is some(found) and (found - at).abs() < 1ms
    } else {
      expect is_no_sooner(repeated[i], after(12_000))
    }
  }
}

test "a delivery that's wholly lost changes nothing, though growth later outruns the repeat" {
  // The tank overflows every two hours for some 5,000 hours, and then runs down.
  level = tank_using(List.filled_by(720, i => 1_000_000 + 100 * i), 20_000_000, Cycle(2, 1h))
  plan = Plan {
    refills: [Refill { at: after(1), amount: 3_200_000, repeats: true }],
    full_level: 20_000_000,
  }

  expect early_with(level, adding(plan, once(1, 4001 + 2 * each(0..12)))) == early_with(level, plan)
}

test "rounding doesn't move a time that's thousands of years away" {
  // Far more is used by then than a float can count exactly.
  level = tank_using(List.filled(720, 10_000_000_070), 3_000_000_000_021)
  plan = Plan { refills: [Refill { at: after(12), amount: 239_998_001_681, repeats: true }] }
  early = early_with(level, plan) else panic("it falls 2 million short each day")
  expect early_with(level, adding(plan, Refill { at: early + 1us, amount: 1 })) == early
  expect is_no_sooner(early_with(level, adding(plan, once(1, 1_000_000 * each(1..12)))), early)
}
