// Tries a plan against what a forecast was based on.
import ./plan { BadPlan, Plan, Refill }
import ./readings { Limit, Reading, calendar_end }
import ./scenario { Scenario, Scenarios }
import ./times { Times }
import ./timetable { Timetable }
import ./trial { Supply, final_time, time_to_limit }

// It's empty in a forecast that was put together by hand, whose times no plan changes.
pub type Basis { limit: Limit?, last: Reading?, scenarios: Scenarios }

pub fn basis_of(limit: Limit?, last: Reading?, take scenarios: Scenarios = Scenarios {}) -> Basis {
  Basis { limit, last, scenarios }
}

pub fn check_plan(plan: Plan, basis: Basis) fails BadPlan {
  claim succeeds == basis.accepts(plan)

  if plan.refills.find_where(refill => refill.amount < 1) is some(index) {
    fail :amount_under_one(index)
  }

  if plan.full_level is some(full) and basis.limit is some(limit) and limit.headroom(full) <= 0 {
    fail :full_level_at_limit
  }
}

// When the limit is first reached under heavy, usual and light use. A time is missing if it doesn't
// come by the year 9999, and so is a late one that the forecast didn't have.
pub type PlannedTimes {
  pub readonly early: Moment,
  pub readonly likely: Moment?,
  pub readonly late: Moment?,
}
  claim if @likely is some(likely) { @early <= likely }
  claim if @late is some(late) { @likely is some(likely) and likely <= late }

// Returns none if there's no early time.
pub fn times_with(plan: Plan, basis: Basis, unplanned: Times) -> PlannedTimes? {
  claim result?.early == planned_early(plan, basis, unplanned.early)
  claim if result is some(times) { times.are_no_sooner_than(unplanned) }
  claim if plan.refills.is_empty() { result is some(times) and times.are_those_of(unplanned) }
  claim if basis.has_none_by(unplanned.early, plan) { result?.early == unplanned.early }

  supply = basis.supply(basis.counted(plan), plan.full_level) else return PlannedTimes {
    early: unplanned.early,
    likely: unplanned.likely,
    late: unplanned.late,
  }

  early = try soonest(basis.scenarios.heavy, supply, unplanned.early, calendar_end)
  likely = following(early, basis.scenarios.usual, supply, unplanned.likely)
  PlannedTimes {
    early,
    likely,
    late: following(likely, basis.scenarios.light, supply, unplanned.late),
  }
}

// Returns the early time if all of these refills count, and it's before `until`.
pub fn early_before(
  until: Moment,
  refills: [Refill],
  full_level: Int?,
  basis: Basis,
  unplanned: Moment,
) -> Moment? {
  claim result
    == if early_time(refills, full_level, basis, unplanned) is some(early) and early < until {
      some(early)
    } else {
      none
    }

  early = match basis.supply(refills, full_level) {
    some(supply) => try soonest(basis.scenarios.heavy, supply, unplanned, min(until, calendar_end))
    none => unplanned
  }

  if early < until { early } else { none }
}

// Returns the refills that are still to come after the last reading.
internal fn Basis.counted(self, plan: Plan) -> List<Refill> {
  plan.refills.filter(refill => refill.repeats or is_to_come(refill.at, self))
}

pub fn is_to_come(at: Moment, basis: Basis) -> Bool { basis.last is not some(last) or at > last.at }

fn Basis.supply(self, refills: [Refill], full_level: Int?) -> Supply? {
  (limit, last, usual) = (try @limit, try @last, try @scenarios.usual)
  Supply {
    from: last.at,
    headroom: F64(limit.headroom(last.level)),
    capacity: full_level.map(full => F64(limit.headroom(full))),
    timetable: Timetable(refills, last.at, usual.pattern.cycle),
  }
}

// Returns when the first of these scenarios reaches the limit. It needn't look as far as `horizon`.
fn soonest(scenarios: [Scenario], supply: Supply, unplanned: Moment, horizon: Moment) -> Moment? {
  claim result
    == if supply.timetable.has_any_by(unplanned) {
      first = first_time(scenarios, supply, unplanned)
      if first < horizon { some(first) } else { none }
    } else {
      some(unplanned)
    }

  proved require horizon <= calendar_end

  if not supply.timetable.has_any_by(unplanned) { return unplanned }
  var first = horizon
  for i, scenario in scenarios {
    invariant first == min(first_time(scenarios[..i], supply, unplanned), horizon)

    first = time_to_limit(scenario, supply, unplanned, first)
  }

  if first < horizon { first } else { none }
}

// Lighter use never reaches the limit before heavier use does, however the floats round.
fn following(heavier: Moment?, scenario: Scenario?, supply: Supply, unplanned: Moment?) -> Moment? {
  scenarios: List<Scenario> = if scenario is some(only) { [only] } else { [] }
  max(try heavier, try soonest(scenarios, supply, try unplanned, calendar_end))
}

pub spec fn planned_early(plan: Plan, basis: Basis, unplanned: Moment) -> Moment? {
  early_time(basis.counted(plan), plan.full_level, basis, unplanned)
}

pub spec fn early_time(
  refills: [Refill],
  full_level: Int?,
  basis: Basis,
  unplanned: Moment,
) -> Moment? {
  supply = basis.supply(refills, full_level) else return unplanned
  if not supply.timetable.has_any_by(unplanned) { return unplanned }
  first = first_time(basis.scenarios.heavy, supply, unplanned)
  if first < calendar_end { first } else { none }
}

spec fn first_time(scenarios: [Scenario], supply: Supply, unplanned: Moment) -> Moment {
  claim min(unplanned, calendar_end) <= result <= calendar_end

  last = scenarios.last() else return calendar_end
  min(
    first_time(scenarios[..scenarios.size - 1], supply, unplanned),
    final_time(last, supply, unplanned),
  )
}

pub spec fn Basis.is_of(self, readings: [Reading], limit: Limit) -> Bool {
  @limit == limit and @last == readings.last()
}

pub spec fn Basis.accepts(self, plan: Plan) -> Bool {
  (every refill in plan.refills { refill.amount >= 1 })
    and if plan.full_level is some(full) and @limit is some(limit) {
      not limit.is_reached_by(Reading { at: calendar_end, level: full })
    }
}

pub spec fn Basis.ends_before(self, at: Moment) -> Bool {
  if @last is some(last) { last.at < at }
}

// A missing time counts as later than any.
pub spec fn PlannedTimes.are_no_sooner_than(self, other: Times) -> Bool {
  @early >= other.early
    and (if @likely is some(likely) { likely >= other.likely })
    and (if @late is some(late) { other.late is some(before) and late >= before })
}

pub spec fn PlannedTimes.are_those_of(self, other: Times) -> Bool {
  @early == other.early and @likely == other.likely and @late == other.late
}

// Each refill first comes after this time, or came once by the last reading.
pub spec fn Basis.has_none_by(self, at: Moment, plan: Plan) -> Bool {
  @last is some(last) and last.at <= at and every refill in plan.refills {
    refill.at > at or (refill.at <= last.at and not refill.repeats)
  }
}
