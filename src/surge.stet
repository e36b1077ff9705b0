// Notices use that has just shot up, as with a leak or a runaway log. The limit may be reached long
// before that has gone on for enough cycles to be a habit.
import ./cycle { Cycle }
import ./ledger { Step }
import ./periods { Period, clear_of_refills, periods_of }
import ./trend { has_come_nearer, is_at_farthest, largest_setback }

// A surge is more than this many times as fast as each earlier period of its length, and there have
// to be at least `fewest_earlier` of those.
const surge_ratio = 1.5
const fewest_earlier = 4

// Returns the use per hour of a surge that the steps end in. It looks at the last part's worth of
// time, then at twice that, and so on.
pub fn surge_rate(steps: [Step], cycle: Cycle) -> F64? {
  claim if result is some(rate) { rate > 0.0 and not is_at_farthest(steps) }

  end = try steps.last()?.to
  if not has_come_nearer(steps) { return none }

  // Jitter at both ends of a period, and rounding, could add this much to its use.
  margin = F64(2 * largest_setback(steps) + 1)
  var fastest = 0.0, length = cycle.part_length
  history = end - steps[0].from
  while length < history {
    decreases (history - length).micros()

    periods = periods_of(clear_of_refills(steps, length), length)
    if periods.size < fewest_earlier + 2 { break }

    // The period before the latest is left out, since the surge may have begun in it.
    latest = periods[periods.size - 1]
    if outpaces(latest, periods[..periods.size - 2], margin) {
      fastest = max(fastest, latest.rate())
    }

    length *= 2
  }

  if fastest > 0.0 { fastest } else { none }
}

fn outpaces(latest: Period, earlier: [Period], margin: F64) -> Bool {
  sure_rate = (latest.used - margin) / latest.hours
  sure_rate > 0.0 and earlier.all(period => sure_rate > period.rate() * surge_ratio)
}
