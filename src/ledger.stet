// Separates ordinary use from refills. A disk's cleanup is a refill too, since it gives room back.
import ./readings { Amount, Limit, Reading, widest_move }

// What happened between one reading and the next, or over the whole of a gradual refill.
pub data Step {
  from: Moment,
  to: Moment,

  // How far the level moved toward its limit. A setback that's too small to be a refill makes this
  // negative, so that a gauge's jitter cancels out and doesn't pile up as use.
  used: Amount,
  refilled: Amount,
}

pub fn Step.is_refill(self) -> Bool { @refilled > 0 }

internal fn Step.micros(self) -> Int { (@to - @from).micros() }

pub data Ledger {
  steps: List<Step>,

  // A step is a refill if it moves the level at least this far from its limit.
  smallest_refill: i128,
}

pub fn separate(readings: [Reading], limit: Limit, smallest_refill: i128) -> Ledger {
  proved require smallest_refill >= 1
  claim result.smallest_refill == smallest_refill
  claim result.explains(readings, limit)
  claim result.balances(readings, limit)

  var steps = List<Step>()
  for i in 0..readings.size - 1 {
    (before, after) = (readings[i], readings[i + 1])
    gained = gain_between(before, after, limit)
    refilled = if gained >= smallest_refill { gained } else { 0 }
    steps.push(Step { from: before.at, to: after.at, used: refilled - gained, refilled })
  }

  Ledger { steps, smallest_refill }
}

// Returns a step for each pair of readings, in which even the largest setback is negative use. That
// shows how the level went both ways, before it's known what the refills are.
pub fn moves_in(readings: [Reading], limit: Limit) -> List<Step> {
  claim result.size == max(readings.size - 1, 0)

  // No move is this large, so none is a refill.
  separate(readings, limit, widest_move + 1).steps
}

// Returns how far the level moved from its limit.
pub fn gain_between(before: Reading, after: Reading, limit: Limit) -> Amount {
  claim result == -moved_toward(limit, before, after)

  limit.headroom(after.level) - limit.headroom(before.level)
}

pub fn Ledger.total_used(self) -> i128 {
  claim result == @steps.sum(step => step.used)

  @steps.sum(step => step.used)
}

pub fn Ledger.total_refilled(self) -> i128 {
  claim result == @steps.sum(step => step.refilled)

  @steps.sum(step => step.refilled)
}

pub fn Ledger.refills(self) -> List<Step> {
  claim result == @steps.filter(step => step.refilled > 0)

  @steps.filter(step => step.is_refill())
}

// The claims measure the level for themselves, so that they'd catch a slip in `headroom`.
pub spec fn moved_toward(limit: Limit, before: Reading, after: Reading) -> Int {
  if limit is :falls_to(_) { before.level - after.level } else { after.level - before.level }
}

// Each pair of readings has its step. A large enough setback is all refill and no use, and any
// other move is all use.
pub spec fn Ledger.explains(self, readings: [Reading], limit: Limit) -> Bool {
  @steps.size == max(readings.size - 1, 0) and every i, step in @steps {
    moved = moved_toward(limit, readings[i], readings[i + 1])
    step.from == readings[i].at
      and step.to == readings[i + 1].at
      and if -moved >= @smallest_refill {
        step.used == 0 and step.refilled == -moved
      } else {
        step.used == moved and step.refilled == 0
      }
  }
}

// Use and refills account exactly for the change from the first level to the last.
pub spec fn Ledger.balances(self, readings: [Reading], limit: Limit) -> Bool {
  readings.is_empty()
    or @steps.sum(step => step.used) - @steps.sum(step => step.refilled)
      == moved_toward(limit, readings[0], readings[readings.size - 1])
}
