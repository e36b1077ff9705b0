// What goes into a plan: the refills that are expected.

// An expected delivery or cleanup, which moves the level this far from its limit.
pub data Refill { at: Moment, amount: Int }

// The refills may be in any order.
pub data Plan { refills: List<Refill> = [] }

pub type BadPlan = amount_under_one(Int)  // This is the refill's index, counting from 0.

pub BadPlan is Shown {
  fn text(self) -> Text {
    match self {
      :amount_under_one(index) => "the refill at index {index} has an amount under 1"
    }
  }
}

pub fn check_plan(plan: Plan) fails BadPlan {
  if plan.refills.find_where(refill => refill.amount < 1) is some(index) {
    fail :amount_under_one(index)
  }
}

// Returns the refills that are still to come after the last reading.
internal fn Plan.counted(self, last: Moment) -> List<Refill> {
  @refills.filter(refill => refill.at > last)
}
