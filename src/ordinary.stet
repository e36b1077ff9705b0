// Picks out the steps that show how fast the level is used.
import ./ledger { Step }
import ./readings { Limit, Reading }

// A refill hides whatever was used around it, and a tank that's already empty can't show how much
// was wanted, so counting either as a time of no use would make the forecast late.
pub fn ordinary_steps(steps: [Step], readings: [Reading], limit: Limit) -> List<Step> {
  require steps.size <= readings.size
  claim result == ordinary_among(steps, readings, limit)
  claim every step in result { steps.has(step) and step.refilled <= 0 }
  claim if are_chained(steps) { are_in_order(result) }

  var ordinary = List<Step>()
  for i, step in steps {
    invariant if are_chained(steps) {
      are_in_order(ordinary)
        and every earlier in ordinary { i > 0 and earlier.to <= steps[i - 1].to }
    }

    had_room = limit.headroom(readings[i].level) > 0
    if had_room and not step.is_refill() and step.from < step.to { ordinary.push(step) }
  }

  ordinary
}

// The steps that take some time, aren't refills, and begin short of the limit.
pub spec fn ordinary_among(steps: [Step], readings: [Reading], limit: Limit) -> [Step] {
  last = steps.last() else return []
  earlier = ordinary_among(steps[..steps.size - 1], readings, limit)
  had_room = readings.get(steps.size - 1) is some(start) and not limit.is_reached_by(start)
  if had_room and last.refilled <= 0 and last.from < last.to { earlier + [last] } else { earlier }
}

// Each step begins where the one before it ended, as in a ledger.
pub spec fn are_chained(steps: [Step]) -> Bool {
  every i, step in steps {
    step.from <= step.to and (i == 0 or steps[i - 1].to == step.from)
  }
}

// Each step takes some time, and ends by the time that any later one begins.
pub spec fn are_in_order(steps: [Step]) -> Bool {
  every j, step in steps {
    step.from < step.to and every i in 0..j { steps[i].to <= step.from }
  }
}
