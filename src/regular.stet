// Finds the refills that have come at the same time in each of the last three cycles.
import ./clock { cycles_later }
import ./ledger { Step }
import ./pattern { Pattern }
import ./plan { Refill }

// A regular refill may end this much sooner or later than in another cycle.
const leeway = 1h

// No list has enough steps to add up to more.
type Total = i128 where -(1 << 121) <= it <= 1 << 121

// One refill, or several that came back to back. It's spent once it's part of a regular refill.
data Rise { from: Moment, to: Moment, refilled: Total, is_spent: Bool = false }

// Returns them as repeats, soonest first.
pub fn regular_refills_in(steps: [Step], pattern: Pattern) -> List<Refill> {
  claim every refill in result {
    refill.repeats and refill.amount >= 1 and steps.last() is some(last) and refill.at > last.to
  }

  last = steps.last()?.to else return []
  var rises = rises_in(steps), found = List<Refill>()
  for latest in reverse 0..rises.size {
    rise = rises[latest]
    due = cycles_later(rise.to, 1, pattern.cycle)
    if rise.is_spent or due <= last { continue }
    second = nearest(cycles_later(rise.to, -1, pattern.cycle), rises[..latest]) else continue
    first = nearest(cycles_later(rise.to, -2, pattern.cycle), rises[..second]) else continue
    rises[second].is_spent = true
    rises[first].is_spent = true
    amount = min(rise.size(pattern), min(rises[second].size(pattern), rises[first].size(pattern)))
    if amount >= 1 { found.push(Refill { at: due, amount, repeats: true }) }
  }

  found.sorted_by(refill => refill.at)
}

fn rises_in(steps: [Step]) -> List<Rise> {
  var rises = List<Rise>(), first = 0
  refills = steps.filter(step => step.is_refill())
  for i, step in refills {
    if refills.get(i + 1)?.from == step.to { continue }
    refilled = refills[first..i + 1].sum(refill => refill.refilled)
    rises.push(Rise { from: refills[first].from, to: step.to, refilled })
    first = i + 1
  }

  rises
}

// Returns the position of the unspent rise that ended nearest to this time, within the leeway.
fn nearest(end: Moment, rises: [Rise]) -> Size? {
  claim if result is some(found) { found < rises.size }

  var best: Size? = none, gap = leeway
  for i in rises.partition_point(rise => rise.to < end - leeway)..rises.size {
    if rises[i].to > end + gap { break }
    if not rises[i].is_spent and (rises[i].to - end).abs() <= gap {
      best = i
      gap = (rises[i].to - end).abs()
    }
  }

  best
}

// The ledger misses what was used during a refill, but a plan takes that off by itself. A size that
// no Int holds is understated, which is the safe way.
fn Rise.size(self, pattern: Pattern) -> Int {
  hidden = (pattern.expected_use(@from, @to) + 0.5).floor().to_int_clamped()
  Int((@refilled + i128(hidden)).clamp(0, i128(Int.max_value())))
}
