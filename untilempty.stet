// Forecasts when a rising or falling level will reach its limit. Start with `forecast`.

pub module

must not panic
must terminate

import ./src/approach { is_paused_approach, is_plainly_approaching, recent_use }
import ./src/assessment { Assessment, assess }
import ./src/changes { has_turned_away }
import ./src/cycle as cycles
import ./src/dropouts {
  avoids_dropouts, believed_among, believed_readings_are_acceptable, believed_steps_avoid_dropouts,
  find_dropouts, is_left_at_limit, last_believed_reading_stands, lists_dropouts, may_be_at_limit,
  without_dropouts,
}
import ./src/gradual { find_refills, refills_of_size }
import ./src/joining { hides_no_falls, is_one_rise, join_refills, skips_only_refills }
import ./src/ledger as ledgers { moved_toward, separate }
import ./src/order { lasts, order_for }
import ./src/ordinary { ordinary_among, ordinary_steps }
import ./src/outlook as outlooks
import ./src/pattern as patterns
import ./src/plan as plans
import ./src/planning { basis_of, check_plan, is_to_come, planned_early, times_with }
import ./src/readings as input { are_acceptable, check_readings }
import ./src/refills
import ./src/regular { regular_refills_in }
import ./src/times as timing { is_within_calendar }
import ./src/trend { is_at_farthest, no_use_is_at_farthest }

pub type Reading = input.Reading
pub type Limit = input.Limit
pub type Amount = input.Amount
pub type BadReading = input.BadReading
pub type Flaw = input.Flaw
pub type Cycle = cycles.Cycle
pub type Ledger = ledgers.Ledger
pub type Step = ledgers.Step
pub type Pattern = patterns.Pattern
pub type Outlook = outlooks.Outlook
pub type Times = timing.Times
pub type Plan = plans.Plan
pub type Refill = plans.Refill
pub type BadPlan = plans.BadPlan
pub type PlannedTimes = planning.PlannedTimes
pub type Order = order.Order
pub type Basis = planning.Basis

pub data Forecast {
  // This has the early, likely and late times, or else says why there's no date.
  outlook: Outlook,
  ledger: Ledger,

  // This is none if there were too few readings to learn from.
  pattern: Pattern?,

  // What plans are tried against.
  basis: Basis = basis_of(none, none),

  // The index of each dropout among all the readings that were given, in order.
  passed_over: List<Int> = [],
}

// Forecasts when the level will reach its limit, if it isn't refilled first. The readings come
// oldest first, and needn't be evenly spaced. A move away from the limit of at least
// `smallest_refill`, between two readings or within an hour, is a refill. If that's none, the
// readings decide it.
//
// A reading with one of the `dropout_levels` is passed over, and the others are believed. Only
// `:reached` takes any notice of a dropout, since the level may really be at its limit.
pub fn forecast(
  readings: [Reading],
  limit: Limit,
  cycle: Cycle = Cycle.daily(),
  smallest_refill: Int? = none,
  dropout_levels: [Int] = [],
) -> Forecast fails BadReading {
  require (smallest_refill else 1) >= 1
  claim succeeds == are_acceptable(readings)
  claim if fails refusal { refusal.is_first_fault_in(readings) }

  spec believed = believed_among(readings, dropout_levels)
  spec is_at_limit = is_left_at_limit(readings, dropout_levels, limit)
  claim if succeeds { lists_dropouts(result.passed_over, readings, dropout_levels) }
  claim if succeeds { avoids_dropouts(result.ledger, readings, dropout_levels) }

  // The ledger has every believed reading, but for those in the middle of a gradual refill.
  spec kept = sift(believed, limit, cycle, smallest_refill).readings
  claim if succeeds {
    skips_only_refills(kept, believed, limit, result.ledger.smallest_refill)
  }

  // A refill never hides a fall that's as large as the smallest refill.
  claim if succeeds {
    every step in result.ledger.steps {
      if step.refilled > 0 {
        is_one_rise(
          step.from, step.to, step.refilled, believed, limit, result.ledger.smallest_refill,
        )
      }
    }
  }

  claim if succeeds { result.basis.is_of(believed, limit) }
  claim if succeeds { result.ledger.explains(kept, limit) }
  claim if succeeds { result.ledger.balances(believed, limit) }
  claim if succeeds {
    every step in result.ledger.steps { step.refilled == 0 or step.used == 0 }
  }

  // The list of refills adds up to their total, and has nothing that's too small or that was use.
  claim if succeeds {
    result.ledger.refills().sum(step => step.refilled) == result.ledger.total_refilled()
      and every step in result.ledger.refills() {
        step.used == 0 and step.refilled >= result.ledger.smallest_refill >= 1
      }
  }

  claim if succeeds and smallest_refill is some(size) { result.ledger.smallest_refill == size }
  claim if succeeds and smallest_refill is none {
    every low: Int, high: Int {
      if refills.stays_between(believed, limit, low, high) {
        result.ledger.smallest_refill <= refills.surest_refill(limit, high - low)
      }
    }
  }

  claim if succeeds { (result.outlook is :reached) == is_at_limit }

  // Whatever levels are named, a tank that reads dry is never told anything else.
  claim if succeeds and (ends_at_limit(readings, limit) or ends_at_limit(believed, limit)) {
    result.outlook is :reached
  }

  // Two steps of ordinary use are always enough, however much history is forgotten.
  claim if succeeds {
    too_few = ordinary_among(result.ledger.steps, kept, limit).size < 2
    (result.pattern is none) == too_few
      and (result.outlook is :too_few_readings) == (too_few and not is_at_limit)
  }

  claim if succeeds and result.outlook is :approaching(times) {
    believed.last() is some(last) and last.at <= times.early
  }

  claim if succeeds and never_nears(believed, limit) { result.outlook is not :approaching(_) }
  claim if succeeds and is_at_farthest(ordinary_among(result.ledger.steps, kept, limit)) {
    result.outlook is not :approaching(_)
  }

  claim if succeeds and has_turned_away(ordinary_among(result.ledger.steps, kept, limit), cycle) {
    result.outlook is not :approaching(_)
  }

  // A tank that's draining is never called safe. It gets a date, unless it would last past the
  // year 9999 at a pace of half its recent use in each stretch as long as its history.
  claim if succeeds and believed.last() is some(last) and not is_at_limit {
    steps = ordinary_among(result.ledger.steps, kept, limit)
    left = limit.distance_from(last)
    if is_plainly_approaching(steps, cycle) {
      result.outlook is :approaching(_)
        or (result.outlook is :too_distant
          and not is_within_calendar(2 * left, recent_use(steps, cycle), steps, last.at))
    }
  }

  // Nor is it called safe for having paused.
  claim if succeeds and believed.last() is some(last) and not is_at_limit {
    steps = ordinary_among(result.ledger.steps, kept, limit)
    if is_paused_approach(steps, cycle, limit.distance_from(last), last.at) {
      result.outlook is :approaching(_)
    }
  }

  check_readings(readings)
  passed_over = find_dropouts(readings, dropout_levels)

  // The readings are only copied if some have to be left out.
  var rest = List<Reading>()
  if not passed_over.is_empty() { rest = without_dropouts(readings, dropout_levels) }
  others = if passed_over.is_empty() { readings } else { rest[..] }
  proof believed_readings_are_acceptable(readings, dropout_levels)
  proof last_believed_reading_stands(readings, dropout_levels, limit)
  is_reached = may_be_at_limit(readings, dropout_levels, limit)

  sifted = sift(others, limit, cycle, smallest_refill)
  ledger = separate(sifted.readings, limit, sifted.smallest_refill)
  proof believed_steps_avoid_dropouts(ledger, sifted.readings, readings, dropout_levels, limit)
  steps = ordinary_steps(ledger.steps, sifted.readings, limit)
  last = others.last() else return Forecast {
    outlook: if is_reached { :reached } else { :too_few_readings },
    ledger,
    pattern: none,
    basis: basis_of(limit, none),
    passed_over,
  }

  proof no_use_is_at_farthest(steps)
  prove if never_nears(others, limit) { steps.all(step => step.used <= 0) }
  Assessment { pattern, projection } = assess(steps, cycle, last.at, limit.headroom(last.level))
  Forecast {
    outlook: if is_reached { :reached } else { projection.outlook },
    ledger,
    pattern,
    basis: basis_of(limit, last, projection.scenarios),
    passed_over,
  }
}

// Dropouts are as if they'd never been taken, unless they leave the level at its limit. So naming
// levels that no reading has changes nothing.
pub proof fn dropouts_change_nothing_else(
  readings: [Reading],
  others: [Reading],
  limit: Limit,
  cycle: Cycle,
  smallest_refill: Int?,
  levels: [Int],
) {
  require (smallest_refill else 1) >= 1
  require are_acceptable(readings), others == believed_among(readings, levels)
  claim if forecast(readings, limit, cycle, smallest_refill, levels) returns named {
    if forecast(others, limit, cycle, smallest_refill) returns plain {
      identical(named.ledger, plain.ledger)
        and identical(named.pattern, plain.pattern)
        and identical(named.basis, plain.basis)
        and (named.outlook is :reached or named.outlook == plain.outlook)
    }
  }

  // The other readings are accepted alone, and none of them is then passed over.
  believed_readings_are_acceptable(readings, levels)
  prove believed_among(others, []) == others
}

data Sifted { readings: List<Reading>, smallest_refill: i128 }

// Decides what counts as a refill, unless the caller has.
fn sift(readings: [Reading], limit: Limit, cycle: Cycle, smallest_refill: Int?) -> Sifted {
  claim if are_acceptable(readings) {
    hides_no_falls(result.readings, readings, limit, result.smallest_refill)
  }

  found = match smallest_refill {
    some(size) => refills_of_size(readings, limit, i128(size))
    none => find_refills(readings, limit, cycle)
  }

  Sifted {
    readings: join_refills(readings, found.rises, limit, found.smallest),
    smallest_refill: found.smallest,
  }
}

pub type Reorder =
  | due_by(Moment)  // This is the last safe moment.
  | overdue         // Even an order placed now may come too late.
  | not_needed
  | unknown  // There were too few readings.

// Says when to order, so that a delivery that takes `delay` arrives by the early time. It's judged
// against `now` and not the last reading, which may be old.
pub fn Forecast.reorder(self, delay: Duration, now: Moment) -> Reorder {
  require delay >= 0s
  claim match @outlook {
    :approaching(times) => if now.micros() + delay.micros() <= times.early.micros() {
      result is :due_by(deadline) and deadline.micros() + delay.micros() == times.early.micros()
    } else {
      result is :overdue
    }
    :reached => result is :overdue
    :not_approaching | :too_distant => result is :not_needed
    :too_few_readings => result is :unknown
  }

  // Nobody is given a deadline that has passed, or one that would likely leave them dry.
  claim if result is :due_by(deadline) {
    now <= deadline and @outlook is :approaching(times) and deadline + delay <= times.likely
  }

  match @outlook {
    :approaching(times) => reorder_by(times.early, delay, now)
    :reached => :overdue
    :not_approaching | :too_distant => :not_needed
    :too_few_readings => :unknown
  }
}

fn reorder_by(early: Moment, delay: Duration, now: Moment) -> Reorder {
  if delay <= early - now { :due_by(early - delay) } else { :overdue }
}

// The last four are the forecast's own answer, which stands if it has no date.
pub type PlannedOutlook =
  | approaching(PlannedTimes)
  | covered  // Even heavy use doesn't reach the limit by the year 9999.
  | reached
  | not_approaching
  | too_distant
  | too_few_readings

// Says when the limit will be reached if a plan's refills come.
pub fn Forecast.with_plan(self, plan: Plan) -> PlannedOutlook fails BadPlan {
  claim succeeds == @basis.accepts(plan)
  claim if succeeds { result.early() == @early_with(plan) }
  claim if succeeds {
    match @outlook {
      :approaching(_) => result is :covered | :approaching(_)
      :reached => result is :reached
      :not_approaching => result is :not_approaching
      :too_distant => result is :too_distant
      :too_few_readings => result is :too_few_readings
    }
  }

  claim if succeeds and @outlook is :approaching(before) {
    (if result is :approaching(times) { times.are_no_sooner_than(before) })
      and (if plan.refills.is_empty() {
        result is :approaching(times) and times.are_those_of(before)
      })
  }

  // Nobody is given more time by refills that would come after they may have run dry.
  claim if succeeds
      and @outlook is :approaching(before)
      and @basis.has_none_by(before.early, plan) {
    result.early() == before.early
  }

  check_plan(plan, @basis)
  match @outlook {
    :approaching(times) => :approaching(times_with(plan, @basis, times) else return :covered)
    :reached => :reached
    :not_approaching => :not_approaching
    :too_distant => :too_distant
    :too_few_readings => :too_few_readings
  }
}

// Says when to order, as a forecast does, but by the plan's early time.
pub fn PlannedOutlook.reorder(self, delay: Duration, now: Moment) -> Reorder {
  require delay >= 0s
  claim match self {
    :approaching(times) => if now.micros() + delay.micros() <= times.early.micros() {
      result is :due_by(deadline) and deadline.micros() + delay.micros() == times.early.micros()
    } else {
      result is :overdue
    }
    :reached => result is :overdue
    :covered | :not_approaching | :too_distant => result is :not_needed
    :too_few_readings => result is :unknown
  }

  match self {
    :approaching(times) => reorder_by(times.early, delay, now)
    :reached => :overdue
    :covered | :not_approaching | :too_distant => :not_needed
    :too_few_readings => :unknown
  }
}

// Returns the least amount that, added to the plan at `arrival`, leaves no early time before
// `until`.
pub fn Forecast.order_size(self, plan: Plan, arrival: Moment, until: Moment) -> Order
    fails BadPlan {
  claim succeeds == (@basis.accepts(plan) and @basis.ends_before(arrival))
  claim if succeeds {
    (result is :reached) == (@outlook is :reached)
      and (result is :too_few_readings) == (@outlook is :too_few_readings)
  }

  claim if succeeds and @outlook is not :reached and @outlook is not :too_few_readings {
    (result == :amount(0)) == lasts(@early_with(plan), until)
  }

  // The amount is enough, and one less isn't.
  claim if succeeds and result is :amount(amount) and amount != 0 {
    amount >= 1 and every ordered: Plan {
      (if ordered.adds(amount, arrival, plan) { lasts(@early_with(ordered), until) })
        and (if amount > 1 and ordered.adds(amount - 1, arrival, plan) {
          not lasts(@early_with(ordered), until)
        })
    }
  }

  claim if succeeds and result is :amount(amount) | :too_late(amount) and amount != 0 {
    @early_with(plan) is some(early) and (result is :too_late(_)) == (early < arrival)
  }

  check_plan(plan, @basis)
  if not is_to_come(arrival, @basis) { fail :arrival_too_soon }
  match @outlook {
    :approaching(times) => order_for(plan, arrival, until, @basis, times.early)
    :reached => :reached
    :not_approaching | :too_distant => :amount(0)
    :too_few_readings => :too_few_readings
  }
}

// Returns the ledger's regular refills, as repeats to put in a plan. Each has come in all of the
// last three cycles, and is given the least of those three amounts.
pub fn Forecast.regular_refills(self) -> List<Refill> {
  claim every refill in result { refill.repeats and refill.amount >= 1 }

  regular_refills_in(@ledger.steps, @pattern else return [])
}

// Turns a fractional measurement into the nearest whole number of smaller units, so 41.73 liters
// at 1000 to the liter is 41730. Returns none if that isn't a number or doesn't fit in an Int.
pub fn whole_units(measured: F64, per_unit: Int) -> Int? {
  require per_unit >= 1

  (measured * F64(per_unit)).round().to_int()
}

pub spec fn PlannedOutlook.early(self) -> Moment? {
  if self is :approaching(times) { times.early } else { none }
}

// `with_plan` claims that this is its early time.
pub spec fn Forecast.early_with(self, plan: Plan) -> Moment? {
  if @outlook is :approaching(times) { planned_early(plan, @basis, times.early) } else { none }
}

pub spec fn ends_at_limit(readings: [Reading], limit: Limit) -> Bool {
  last = readings.last() else return false
  limit.is_reached_by(last)
}

pub spec fn never_nears(readings: [Reading], limit: Limit) -> Bool {
  every i in 0..readings.size - 1 { moved_toward(limit, readings[i], readings[i + 1]) <= 0 }
}
