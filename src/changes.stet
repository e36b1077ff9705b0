// Notices when use has changed, so that an old habit doesn't hide a new one.
import ./cycle { Cycle }
import ./ledger { Step }
import ./ordinary { are_in_order }
import ./periods { Pace, Period, leaves_room, periods_of }

// A pace has to hold for this many cycles to be a habit, so a weekend isn't one.
const habit_cycles = 3

// Two paces differ if they're this many standard errors apart. It's high because every split of the
// history is tried.
const change_errors = 5.0

// The variance that rounding two readings adds to the use between them.
const rounding_variance = 1.0 / 6.0

// Drops the steps from before the latest lasting change of pace.
pub fn forget_old_habits(edit steps: List<Step>, cycle: Cycle) {
  proved require are_in_order(steps)
  claim keeps_recent(old steps, steps, cycle)

  if latest_change(steps, cycle) is some(since) { forget_until(edit steps, since) }
}

// Only the oldest steps are forgotten. The last two are kept, and so are the last three cycles.
pub spec fn keeps_recent(steps: [Step], kept: [Step], cycle: Cycle) -> Bool {
  forgotten = steps.size - kept.size
  min(steps.size, 2) <= kept.size <= steps.size
    and kept == steps[forgotten..]
    and every i in 0..forgotten { not is_recent(steps[i], steps, cycle) }
}

// At least part of the step is in the last three cycles of `steps`.
pub spec fn is_recent(step: Step, steps: [Step], cycle: Cycle) -> Bool {
  steps.last() is some(last) and (last.to - step.to).micros() < 3 * cycle.length().micros()
}

fn forget_until(edit steps: List<Step>, since: Moment) {
  steps.remove_range(0, steps.find_where(step => step.to > since) else steps.size)
}

// Returns when the latest lasting change of pace came, if one is clear.
fn latest_change(steps: [Step], cycle: Cycle) -> Moment? {
  proved require are_in_order(steps)
  claim if result is some(since) { leaves_room(since, habit_cycles, steps, cycle.length()) }

  var periods = periods_of(steps, cycle.length()), since: Moment? = none
  while clearest_change(periods) is some(first) {
    invariant every i, period in periods {
      leaves_room(period.from, periods.size - i, steps, cycle.length())
    }

    invariant if since is some(at) { leaves_room(at, habit_cycles, steps, cycle.length()) }

    since = periods[first].from
    periods.remove_range(0, first)
  }

  since
}

// Returns the position of the first period after the clearest change of pace, if any is clear.
fn clearest_change(periods: [Period]) -> Int? {
  claim if result is some(first) { habit_cycles <= first <= periods.size - habit_cycles }

  var earlier: List<Pace> = [], pace = Pace {}
  for i, period in periods {
    invariant pace.count == i and earlier.size == i
    invariant every k in 0..earlier.size { earlier[k].count == k }

    earlier.push(pace)
    pace.add(period)
  }

  var later = Pace {}, clearest: Int? = none, widest = change_errors
  for first in reverse habit_cycles..periods.size {
    invariant later.count == periods.size - first

    later.add(periods[first])
    if later.count < habit_cycles { continue }
    gap = errors_apart(earlier[first], later)
    if gap > widest {
      clearest = first
      widest = gap
    }
  }

  clearest
}

// The larger variance stands for both, so that a lull between rare bursts isn't taken for a change.
fn errors_apart(a: Pace, b: Pace) -> F64 {
  require a.count >= 2, b.count >= 2

  rounding = rounding_variance * F64(a.count + b.count) / (a.hours + b.hours)
  variance = max(a.variance(), b.variance()) + rounding
  (a.rate - b.rate).abs() / (variance / a.hours + variance / b.hours).sqrt()
}
