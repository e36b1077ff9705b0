// Works out how much to order, by trying amounts in the plan.
import ./plan { Plan, Refill }
import ./planning { Basis, early_time }
import ./readings { calendar_end }

pub type Order =
  | amount(Int)    // This is the least that will do, and 0 if nothing is needed.
  | too_late(Int)  // It arrives after the early time. This much would do if it came at that time.
  | wont_fit       // No amount is enough.
  | reached
  | too_few_readings

// `unplanned` is the forecast's early time.
pub fn order_for(
  plan: Plan,
  arrival: Moment,
  until: Moment,
  basis: Basis,
  unplanned: Moment,
) -> Order {
  need = Need {
    refills: basis.counted(plan),
    full_level: plan.full_level,
    basis,
    unplanned,
    until: min(until, calendar_end),
  }

  early = need.early_with([])
  if early >= need.until { return :amount(0) }
  amount = need.least_amount(min(arrival, early)) else return :wont_fit
  if arrival <= early { :amount(amount) } else { :too_late(amount) }
}

type Need {
  refills: List<Refill>,
  full_level: Int?,
  basis: read Basis,
  unplanned: Moment,
  until: Moment,
}

// An order counts even at the last reading, since a late one may be sized as if it came then.
fn Need.early_with(self, orders: [Refill]) -> Moment {
  early_time(@refills + orders, @full_level, @basis, @unplanned, @until)
}

fn Need.is_met_by(self, amount: Int, at: Moment) -> Bool {
  @early_with([Refill { at, amount }]) >= @until
}

fn Need.least_amount(self, at: Moment) -> Int? {
  var too_little = 0, enough = Int.max_value()
  if not @is_met_by(enough, at) { return none }
  while enough - too_little > 1 {
    invariant 0 <= too_little < enough
    decreases enough - too_little

    // It doubles until it has enough, and then halves the gap.
    amount = too_little + min(too_little + 1, (enough - too_little) / 2)
    if @is_met_by(amount, at) { enough = amount } else { too_little = amount }
  }

  enough
}
