// Notices when use has changed, so that an old habit doesn't hide a new one.
import ./cycle { Cycle }
import ./ledger { Step }
import ./ordinary { are_in_order }
import ./periods { Pace, Period, leaves_room, periods_of }
import ./trend { is_drifting_away, only_eases_away }

// A pace has to hold for this many cycles to be a habit, so a weekend isn't one.
const habit_cycles = 3

// Two paces differ if they're this many standard errors apart. It's high because every split of the
// history is tried.
const change_errors = 5.0

// The variance that rounding two readings adds to the use between them.
const rounding_variance = 1.0 / 6.0

// Drops the steps from before the latest lasting change of pace.
pub fn forget_old_habits(edit steps: List<Step>, cycle: Cycle) {
  proved require are_in_order(steps)
  claim keeps_recent(old steps, steps, cycle) and are_in_order(steps)
  claim if has_turned_away(old steps, cycle) { steps.all(step => step.used <= 0) }

  forget_before_turn(edit steps, cycle)
  if latest_change(steps, cycle) is some(since) { steps.remove_range(0, first_after(since, steps)) }
}

// One large use makes a history so uneven that no change of pace in it is clear. So if the level
// has been drifting away for the later half of the time, that's taken as a new habit too.
fn forget_before_turn(edit steps: List<Step>, cycle: Cycle) {
  proved require are_in_order(steps)
  claim keeps_recent(old steps, steps, cycle) and are_in_order(steps)
  claim if has_turned_away(old steps, cycle) { steps.all(step => step.used <= 0) }

  first = start_of_later_half(steps, cycle)
  if is_drifting_away(steps[first..]) { steps.remove_range(0, first) }
}

pub fn start_of_later_half(steps: [Step], cycle: Cycle) -> Size {
  proved require are_in_order(steps)
  claim result <= steps.size and later_half(steps, cycle) == steps[result..]
  claim every i in 0..result { not is_recent(steps[i], steps, cycle) }

  end = steps.last()?.to else return 0
  first = first_after(end - max((end - steps[0].from) / 2, cycle.length() * habit_cycles), steps)

  // The steps are in order, so the later half is all of those from `first` on.
  prove every i, step in steps { is_in_later_half(step, steps, cycle) == (i >= first) }
  prove steps[..first].filter(step => is_in_later_half(step, steps, cycle)) == []

  // So filtering them leaves none out.
  prove steps[first..].filter(step => is_in_later_half(step, steps, cycle)) == steps[first..]
  first
}

// In the later half of the time, the level has eased away three times or more, and has never moved
// toward its limit.
pub spec fn has_turned_away(steps: [Step], cycle: Cycle) -> Bool {
  only_eases_away(later_half(steps, cycle))
}

pub spec fn later_half(steps: [Step], cycle: Cycle) -> [Step] {
  steps.filter(step => is_in_later_half(step, steps, cycle))
}

// The later half is never less than three cycles.
spec fn is_in_later_half(step: Step, steps: [Step], cycle: Cycle) -> Bool {
  last = steps.last() else return false
  is_recent(step, steps, cycle) or last.to - step.to < (last.to - steps[0].from) / 2
}

// Only the oldest steps are forgotten. The last two are kept, and so are the last three cycles.
pub spec fn keeps_recent(steps: [Step], kept: [Step], cycle: Cycle) -> Bool {
  forgotten = steps.size - kept.size
  min(steps.size, 2) <= kept.size <= steps.size
    and kept == steps[forgotten..]
    and every i in 0..forgotten { not is_recent(steps[i], steps, cycle) }
}

// At least part of the step is in the last three cycles of `steps`.
pub spec fn is_recent(step: Step, steps: [Step], cycle: Cycle) -> Bool {
  steps.last() is some(last) and (last.to - step.to).micros() < 3 * cycle.length().micros()
}

// Returns the position of the first step that ends after this time.
pub fn first_after(since: Moment, steps: [Step]) -> Size {
  claim result <= steps.size

  steps.find_where(step => step.to > since) else steps.size
}

// Returns when the latest lasting change of pace came, if one is clear.
fn latest_change(steps: [Step], cycle: Cycle) -> Moment? {
  proved require are_in_order(steps)
  claim if result is some(since) { leaves_room(since, habit_cycles, steps, cycle.length()) }

  var periods = periods_of(steps, cycle.length()), since: Moment? = none
  while clearest_change(periods) is some(first) {
    // Dropping the oldest periods leaves each of the others as far from the end as it was.
    invariant every i, period in periods {
      leaves_room(period.from, periods.size - i, steps, cycle.length())
    }

    since = periods[first].from
    periods.remove_range(0, first)
  }

  since
}

// Returns the position of the first period after the clearest change of pace, if any is clear.
fn clearest_change(periods: [Period]) -> Int? {
  claim if result is some(first) { habit_cycles <= first <= periods.size - habit_cycles }

  var earlier: List<Pace> = [], pace = Pace {}
  for i, period in periods {
    invariant pace.count == i and earlier.size == i
    invariant every k in 0..earlier.size { earlier[k].count == k }

    earlier.push(pace)
    pace.add(period)
  }

  var later = Pace {}, clearest: Int? = none, widest = change_errors
  for first in reverse habit_cycles..periods.size {
    invariant later.count == periods.size - first

    later.add(periods[first])
    if later.count < habit_cycles { continue }
    gap = errors_apart(earlier[first], later)
    if gap > widest {
      clearest = first
      widest = gap
    }
  }

  clearest
}

// The larger variance stands for both, so that a lull between rare bursts isn't taken for a change.
fn errors_apart(a: Pace, b: Pace) -> F64 {
  require a.count >= 2, b.count >= 2

  rounding = rounding_variance * F64(a.count + b.count) / (a.hours + b.hours)
  variance = max(a.variance(), b.variance()) + rounding
  (a.rate - b.rate).abs() / (variance / a.hours + variance / b.hours).sqrt()
}
