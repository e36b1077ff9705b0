// Works out how much to order, by trying amounts in the plan.
import ./plan { Plan, Refill }
import ./planning { Basis, early_before, is_to_come, planned_early }

pub type Order =
  | amount(Int)    // This is the least that will do, and 0 if nothing is needed.
  | too_late(Int)  // It arrives after the early time. This much would do if it came at that time.
  | wont_fit       // No amount is enough.
  | reached
  | too_few_readings

// `unplanned` is the forecast's early time.
pub fn order_for(
  plan: Plan,
  arrival: Moment,
  until: Moment,
  basis: Basis,
  unplanned: Moment,
) -> Order {
  proved require is_to_come(arrival, basis)
  claim result is :amount(_) | :too_late(_) | :wont_fit
  claim (result == :amount(0)) == lasts(planned_early(plan, basis, unplanned), until)
  claim if result is :amount(amount) and amount != 0 {
    amount >= 1 and every ordered: Plan {
      (if ordered.adds(amount, arrival, plan) {
        lasts(planned_early(ordered, basis, unplanned), until)
      })
        and (if amount > 1 and ordered.adds(amount - 1, arrival, plan) {
          not lasts(planned_early(ordered, basis, unplanned), until)
        })
    }
  }

  claim if result is :amount(amount) | :too_late(amount) and amount != 0 {
    planned_early(plan, basis, unplanned) is some(early)
      and (result is :too_late(_)) == (early < arrival)
  }

  need = Need { refills: basis.counted(plan), full_level: plan.full_level, basis, unplanned, until }
  early =
    early_before(until, need.refills, plan.full_level, basis, unplanned) else return :amount(0)
  amount = need.least_amount(min(arrival, early)) else return :wont_fit
  if arrival <= early { :amount(amount) } else { :too_late(amount) }
}

pub spec fn lasts(early: Moment?, until: Moment) -> Bool { early is not some(at) or at >= until }

type Need {
  refills: List<Refill>,
  full_level: Int?,
  basis: read Basis,
  unplanned: Moment,
  until: Moment,
}

// An order counts even at the last reading, since a late one may be sized as if it came then.
fn Need.is_met_by(self, amount: Int, at: Moment) -> Bool {
  early_before(@until, @refills + [Refill { at, amount }], @full_level, @basis, @unplanned) is none
}

fn Need.least_amount(self, at: Moment) -> Int? {
  claim if result is some(amount) {
    amount >= 1 and @is_met_by(amount, at) and (amount == 1 or not @is_met_by(amount - 1, at))
  }

  var too_little = 0, enough = Int.max_value()
  if not @is_met_by(enough, at) { return none }
  while enough - too_little > 1 {
    invariant 0 <= too_little < enough
    invariant @is_met_by(enough, at) and (too_little == 0 or not @is_met_by(too_little, at))
    decreases enough - too_little

    // It doubles until it has enough, and then halves the gap.
    amount = too_little + min(too_little + 1, (enough - too_little) / 2)
    if @is_met_by(amount, at) { enough = amount } else { too_little = amount }
  }

  enough
}
