// What goes into a plan: the refills that are expected, and how much there's room for.

// An expected delivery or cleanup, which moves the level this far from its limit. If it repeats, it
// comes at the same time in every later cycle too, by the cycle's clock.
pub data Refill { at: Moment, amount: Int, repeats: Bool = false }

pub data Plan {
  // These may be in any order.
  refills: List<Refill> = [],

  // No refill takes the level beyond this, and the excess is lost.
  full_level: Int? = none,
}

pub type BadPlan =
  | amount_under_one(Int)  // This is the refill's index, counting from 0.
  | full_level_at_limit    // It's at the limit or past it.
  | arrival_too_soon       // An order's arrival isn't after the last reading.

pub BadPlan is Shown {
  fn text(self) -> Text {
    match self {
      :amount_under_one(index) => "the refill at index {index} has an amount under 1"
      :full_level_at_limit => "the full level is at or past the limit"
      :arrival_too_soon => "the arrival isn't after the last reading"
    }
  }
}

// This plan is the other one, with one more refill at the end of its list.
pub spec fn Plan.adds(self, amount: Int, at: Moment, other: Plan) -> Bool {
  @full_level == other.full_level and @refills == other.refills + [Refill { at, amount }]
}
