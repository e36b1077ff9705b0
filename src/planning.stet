// Tries a plan against what a forecast was based on.
import ./plan { BadPlan, Plan, Refill }
import ./readings { Limit, Reading, calendar_end }
import ./scenario { Scenario, Scenarios }
import ./timetable { Timetable }
import ./trial { Supply, time_to_limit }
import ./walk { Times }

// It's empty in a forecast that was put together by hand, whose times no plan changes.
pub type Basis { limit: Limit?, last: Reading?, scenarios: Scenarios }

pub fn basis_of(limit: Limit?, last: Reading?, take scenarios: Scenarios = Scenarios {}) -> Basis {
  Basis { limit, last, scenarios }
}

pub fn check_plan(plan: Plan, basis: Basis) fails BadPlan {
  if plan.refills.find_where(refill => refill.amount < 1) is some(index) {
    fail :amount_under_one(index)
  }

  if plan.full_level is some(full) and basis.limit is some(limit) and limit.headroom(full) <= 0 {
    fail :full_level_at_limit
  }
}

// When the limit is first reached under heavy, usual and light use. A time is missing if it doesn't
// come by the year 9999, and so is a late one that the forecast didn't have.
pub type PlannedTimes {
  pub readonly early: Moment,
  pub readonly likely: Moment?,
  pub readonly late: Moment?,
}
  claim if @likely is some(likely) { @early <= likely }
  claim if @late is some(late) { @likely is some(likely) and likely <= late }

// Returns none if there's no early time.
pub fn times_with(plan: Plan, basis: Basis, unplanned: Times) -> PlannedTimes? {
  supply = basis.supply(plan) else return PlannedTimes {
    early: unplanned.early,
    likely: unplanned.likely,
    late: unplanned.late,
  }

  early = try soonest(basis.scenarios.heavy, supply, unplanned.early)
  likely = following(early, basis.scenarios.usual, supply, unplanned.likely)
  PlannedTimes {
    early,
    likely,
    late: following(likely, basis.scenarios.light, supply, unplanned.late),
  }
}

fn Basis.supply(self, plan: Plan) -> Supply? {
  (limit, last, usual) = (try @limit, try @last, try @scenarios.usual)
  Supply {
    from: last.at,
    headroom: F64(limit.headroom(last.level)),
    capacity: plan.full_level.map(full => F64(limit.headroom(full))),
    timetable: Timetable(plan.counted(last.at), last.at, usual.pattern.cycle),
  }
}

// Returns when the first of these scenarios reaches the limit, if one does by the year 9999.
fn soonest(scenarios: [Scenario], supply: Supply, unplanned: Moment) -> Moment? {
  if not supply.timetable.has_any_by(unplanned) { return unplanned }
  var first = calendar_end
  for scenario in scenarios {
    first = min(first, time_to_limit(scenario, supply, unplanned))
  }

  if first < calendar_end { first } else { none }
}

// Lighter use never reaches the limit before heavier use does, however the floats round.
fn following(heavier: Moment?, scenario: Scenario?, supply: Supply, unplanned: Moment?) -> Moment? {
  max(try heavier, try soonest([try scenario], supply, try unplanned))
}
