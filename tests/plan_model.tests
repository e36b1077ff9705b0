// Compares plans with a slow model, which keeps a level and goes hour by hour.
import random
import untilempty { Cycle, Plan, Refill, forecast }
import ../src/samples { berlin, draining, exactly, moment, times_with }

const horizon = 20_000

// Returns the hour on the clock, counted from a Monday.
fn clock_hour(at: Moment, in_berlin: Bool) -> Int {
  (at.seconds() + if in_berlin { berlin().offset_at(at).seconds } else { 0 }) / 3600 - 96
}

// Returns when the tank is first empty, if that's within the horizon. Refills come on the hour.
fn model(rates: [Int], left: Int, plan: Plan, last: Moment, in_berlin: Bool) -> Moment? {
  began = plan.refills.map(refill => clock_hour(refill.at, in_berlin))
  var level = left, shown = clock_hour(last, in_berlin), latest = shown
  for hour in 1..=horizon {
    (at, used) = (last + 1h * hour, rates[shown % rates.size])
    if used > level { return at - 1h + 1h * level / used }
    level -= used
    shown = clock_hour(at, in_berlin)
    for i, refill in plan.refills {
      var count = if refill.at == at { 1 } else { 0 }
      for passed in latest + 1..shown + 1 {
        is_due = passed > began[i] and (passed - began[i]) % rates.size == 0
        if refill.repeats and is_due { count += 1 }
      }

      level = max(level, min(level + count * refill.amount, plan.full_level else Int.max_value()))
    }

    latest = max(latest, shown)
    if level == 0 { return at }
  }

  none
}

test "a plan's times are those of a tank that's followed hour by hour" (seed: u64) {
  set_time_limit(120s)
  var rng = random.new(seed)
  (in_berlin, lowest) = (rng.below(2) == 0, [0, -15][rng.below(2)])
  rates = List.filled_by([2, 3, 6, 24][rng.below(4)], _ => rng.between(lowest, 30))
  if rates.sum() <= 0 { return }

  // The repeats come to about what's used, so that the tank lasts for long or for ever.
  last = moment("2027-03-20T00:00:00Z") + 1h * rng.below(100)
  var refills = List<Refill>(), owed = rates.sum() + rng.between(-2, 1)
  while owed > 0 and refills.size < 4 {
    amount = if refills.size == 3 { owed } else { rng.between(1, owed) }
    refills.push(Refill { at: last + 1h * rng.between(-30, 10), amount, repeats: true })
    owed -= amount
  }

  for _ in 0..rng.below(4) {
    at = last + 1h * rng.between(-5, [300, 15_000][rng.below(2)])
    refills.push(Refill { at, amount: rng.between(1, 2000), repeats: rng.below(9) == 0 })
  }

  left = rng.between(1, [500, 6000][rng.below(2)])
  plan = Plan { refills, full_level: if rng.below(3) == 0 { none } else { rng.between(1, 6000) } }
  uses = List.filled_by(240, i => rates[(clock_hour(last, in_berlin) - 240 + i) % rates.size])
  cycle = if in_berlin { Cycle(rates.size, 1h, berlin()) } else { Cycle(rates.size, 1h) }
  level = forecast(draining(uses, left, last), :falls_to(0), cycle, smallest_refill: 1000)

  // Readings at or past the limit aren't learned from, and easing back counts as jitter.
  if level.pattern?.rates != rates.map(rate => F64(rate)) { return }
  times = times_with(level, plan)
  if lowest == 0 and times[1] is some(likely) { expect times == exactly(likely) }
  if model(rates, left, plan, last, in_berlin) is some(dry) {
    expect times[1] is some(likely) and (likely - dry).abs() < 1ms
  } else {
    expect times[1] is not some(likely) or likely > last + 1h * horizon
  }
}
