// Tries a plan against what a forecast was based on.
import ./plan { BadPlan, Plan, Refill }
import ./readings { Limit, Reading, calendar_end }
import ./scenario { Scenario, Scenarios }
import ./timetable { Timetable }
import ./trial { Supply, time_to_limit }
import ./walk { Times }

// It's empty in a forecast that was put together by hand, whose times no plan changes.
pub type Basis { limit: Limit?, last: Reading?, scenarios: Scenarios }

pub fn basis_of(limit: Limit?, last: Reading?, take scenarios: Scenarios = Scenarios {}) -> Basis {
  Basis { limit, last, scenarios }
}

pub fn check_plan(plan: Plan, basis: Basis) fails BadPlan {
  if plan.refills.find_where(refill => refill.amount < 1) is some(index) {
    fail :amount_under_one(index)
  }

  if plan.full_level is some(full) and basis.limit is some(limit) and limit.headroom(full) <= 0 {
    fail :full_level_at_limit
  }
}

// When the limit is first reached under heavy, usual and light use. A time is missing if it doesn't
// come by the year 9999, and so is a late one that the forecast didn't have.
pub type PlannedTimes {
  pub readonly early: Moment,
  pub readonly likely: Moment?,
  pub readonly late: Moment?,
}
  claim if @likely is some(likely) { @early <= likely }
  claim if @late is some(late) { @likely is some(likely) and likely <= late }

// Returns none if there's no early time.
pub fn times_with(plan: Plan, basis: Basis, unplanned: Times) -> PlannedTimes? {
  supply = basis.supply(basis.counted(plan), plan.full_level) else return PlannedTimes {
    early: unplanned.early,
    likely: unplanned.likely,
    late: unplanned.late,
  }

  early = try in_calendar(soonest(basis.scenarios.heavy, supply, unplanned.early, calendar_end))
  likely = following(early, basis.scenarios.usual, supply, unplanned.likely)
  PlannedTimes {
    early,
    likely,
    late: following(likely, basis.scenarios.light, supply, unplanned.late),
  }
}

// Returns the early time if all of these refills count, or `horizon` if that's sooner.
pub fn early_time(
  refills: [Refill],
  full_level: Int?,
  basis: Basis,
  unplanned: Moment,
  horizon: Moment,
) -> Moment {
  supply = basis.supply(refills, full_level) else return min(unplanned, horizon)
  soonest(basis.scenarios.heavy, supply, unplanned, horizon)
}

// Returns the refills that are still to come after the last reading.
internal fn Basis.counted(self, plan: Plan) -> List<Refill> {
  plan.refills.filter(refill => refill.repeats or is_to_come(refill.at, self))
}

pub fn is_to_come(at: Moment, basis: Basis) -> Bool { basis.last is not some(last) or at > last.at }

fn Basis.supply(self, refills: [Refill], full_level: Int?) -> Supply? {
  (limit, last, usual) = (try @limit, try @last, try @scenarios.usual)
  Supply {
    from: last.at,
    headroom: F64(limit.headroom(last.level)),
    capacity: full_level.map(full => F64(limit.headroom(full))),
    timetable: Timetable(refills, last.at, usual.pattern.cycle),
  }
}

// Returns when the first of these scenarios reaches the limit, or `horizon` if that's sooner.
fn soonest(scenarios: [Scenario], supply: Supply, unplanned: Moment, horizon: Moment) -> Moment {
  if not supply.timetable.has_any_by(unplanned) { return min(unplanned, horizon) }
  var first = horizon
  for scenario in scenarios { first = time_to_limit(scenario, supply, unplanned, first) }

  first
}

// Lighter use never reaches the limit before heavier use does, however the floats round.
fn following(heavier: Moment?, scenario: Scenario?, supply: Supply, unplanned: Moment?) -> Moment? {
  in_calendar(max(try heavier, soonest([try scenario], supply, try unplanned, calendar_end)))
}

fn in_calendar(at: Moment) -> Moment? {
  if at < calendar_end { at } else { none }
}
