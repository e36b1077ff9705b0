// Which way the level has been going. It's all in whole numbers, so that it can be proved.
import ./ledger { Step }
import ./readings { Amount, widest_move }

// Says whether the steps leave the level nearer its limit than it was before one of them.
pub fn has_come_nearer(steps: [Step]) -> Bool {
  claim result == not is_at_farthest(steps)

  var used: i128 = 0
  for i in reverse 0..steps.size {
    invariant -widest_move * (steps.size - i) <= used <= 0
    invariant used == net_use(steps[i..])
    invariant every from in i..steps.size { net_use(steps[from..]) <= 0 }

    used += steps[i].used
    prove used == net_use(steps[i..])
    if used > 0 { return true }
  }

  false
}

internal fn largest_setback(steps: [Step]) -> Amount {
  var largest: Amount = 0
  for step in steps { largest = max(largest, -step.used) }
  largest
}

// Returns the furthest that the level ever eased back, over any run of steps.
internal fn longest_retreat(steps: [Step]) -> i128 {
  claim 0 <= result <= widest_move * steps.size

  var longest: i128 = 0, retreat: i128 = 0
  for i, step in steps {
    invariant 0 <= retreat <= longest <= widest_move * i

    retreat = max(retreat - step.used, 0)
    longest = max(longest, retreat)
  }

  longest
}

pub spec fn net_use(steps: [Step]) -> Int { steps.sum(step => step.used) }

// Whatever was used has since been given back, so the level has never been farther from its limit.
pub spec fn is_at_farthest(steps: [Step]) -> Bool {
  every from in 0..steps.size { net_use(steps[from..]) <= 0 }
}

pub proof fn later_steps_are_at_farthest(steps: [Step], first: Int) {
  require 0 <= first <= steps.size
  claim if is_at_farthest(steps) { is_at_farthest(steps[first..]) }

  prove every from in 0..steps.size - first { steps[first..][from..] == steps[first + from..] }
}
