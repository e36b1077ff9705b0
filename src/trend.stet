// Which way the level has been going. It's all in whole numbers, so that it can be proved.
import ./ledger { Step }
import ./readings { Amount, widest_move }

// A coarse gauge may flicker once or twice without the level having moved.
const fewest_setbacks = 3

// Says whether the steps leave the level nearer its limit than it was before one of them.
pub fn has_come_nearer(steps: [Step]) -> Bool {
  claim result == not is_at_farthest(steps)

  var used: i128 = 0
  for i in reverse 0..steps.size {
    invariant -widest_move * (steps.size - i) <= used <= 0
    invariant used == net_use(steps[i..])
    invariant every from in i..steps.size { net_use(steps[from..]) <= 0 }

    used += steps[i].used
    prove used == net_use(steps[i..])
    if used > 0 { return true }
  }

  false
}

// Says whether the level was as near its limit as it is now, before some step from `first` on.
pub fn has_been_as_near(steps: [Step], first: Size) -> Bool {
  claim if result { not is_at_nearest(steps) }

  var used: i128 = 0
  for i in reverse first..steps.size {
    invariant 0 <= used <= widest_move * max(steps.size - i, 0)
    invariant i > steps.size or used == net_use(steps[i..])

    used += steps[i].used
    prove used == net_use(steps[i..])
    if used <= 0 { return true }
  }

  false
}

internal fn largest_setback(steps: [Step]) -> Amount {
  var largest: Amount = 0
  for step in steps { largest = max(largest, -step.used) }
  largest
}

// Returns the furthest that the level ever eased back, over any run of steps.
pub fn longest_retreat(steps: [Step]) -> i128 {
  claim 0 <= result <= widest_move * steps.size
  claim if outruns_every_retreat(steps) { net_use(steps) > 2 * result }

  var longest: i128 = 0, retreat: i128 = 0
  spec var start = 0, from = 0, to = 0
  for i, step in steps {
    invariant 0 <= retreat <= longest <= widest_move * i
    invariant 0 <= start <= i and retreat == -net_use(steps[start..i])
    invariant 0 <= from <= to <= i and longest == -net_use(steps[from..to])

    retreat = max(retreat - step.used, 0)
    spec start = if retreat == 0 { i + 1 } else { start }
    spec from = if retreat > longest { start } else { from }
    spec to = if retreat > longest { i + 1 } else { to }
    longest = max(longest, retreat)
  }

  longest
}

// Returns the furthest that the level ever moved toward its limit, over any run of steps.
pub fn longest_advance(steps: [Step]) -> i128 {
  claim 0 <= result <= widest_move * steps.size
  claim if steps.all(step => step.used <= 0) { result == 0 }

  var longest: i128 = 0, advance: i128 = 0
  for i, step in steps {
    invariant 0 <= advance <= longest <= widest_move * i

    advance = max(advance + step.used, 0)
    longest = max(longest, advance)
  }

  longest
}

// Returns the furthest that the level went both ways.
pub fn largest_swing(steps: [Step]) -> i128 {
  claim 0 <= result <= widest_move * steps.size

  min(longest_retreat(steps), longest_advance(steps))
}

// Says whether the level has moved toward its limit, by more than jitter would explain.
pub fn outruns_retreats(steps: [Step]) -> Bool {
  claim if result { net_use(steps) > 0 }
  claim if outruns_every_retreat(steps) { result }

  steps.sum(step => step.used) > 2 * longest_retreat(steps)
}

// Says whether the level has drifted away from its limit, by more than jitter would explain.
pub fn is_drifting_away(steps: [Step]) -> Bool {
  claim if only_eases_away(steps) { result }

  steps.count(step => step.used < 0) >= fewest_setbacks
    and -steps.sum(step => step.used) > 2 * longest_advance(steps)
}

pub spec fn only_eases_away(steps: [Step]) -> Bool {
  steps.all(step => step.used <= 0) and steps.count(step => step.used < 0) >= 3
}

pub spec fn net_use(steps: [Step]) -> Int { steps.sum(step => step.used) }

// The net use is over twice as much as the level ever eased back, over any run of steps.
pub spec fn outruns_every_retreat(steps: [Step]) -> Bool {
  every to in 0..=steps.size {
    every from in 0..=to { net_use(steps) > -2 * net_use(steps[from..to]) }
  }
}

// Whatever was used has since been given back, so the level has never been farther from its limit.
pub spec fn is_at_farthest(steps: [Step]) -> Bool {
  every from in 0..steps.size { net_use(steps[from..]) <= 0 }
}

pub spec fn is_at_nearest(steps: [Step]) -> Bool {
  every from in 0..steps.size { net_use(steps[from..]) > 0 }
}

pub proof fn later_steps_are_at_farthest(steps: [Step], first: Int) {
  require 0 <= first <= steps.size
  claim if is_at_farthest(steps) { is_at_farthest(steps[first..]) }
}

pub proof fn no_use_is_at_farthest(steps: [Step]) {
  claim if steps.all(step => step.used <= 0) { is_at_farthest(steps) }
}
