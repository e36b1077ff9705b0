// Finds the pauses that use has lately ended. Until that use has gone on for long enough to be a
// habit, the pause passes for one, and makes the level seem to last far longer than it will.
import ./changes { has_turned_away }
import ./cycle { Cycle }
import ./ledger { Step }
import ./ordinary { are_in_order }
import ./pause { Stillness, band_jitters, has_moved_away, stillnesses }
import ./trend { is_at_farthest, is_drifting_away, largest_setback, longest_advance }

// A pause is allowed for until this many cycles have been watched since it ended.
const resuming_cycles = 3

// A stillness that has ended, but was going on just before the step at position `end`.
pub data Lull { still: Stillness, end: Size }

pub fn ended_lulls(steps: [Step], cycle: Cycle) -> List<Lull> {
  proved require are_in_order(steps)
  claim result.all(lull => lull.still.first < lull.end < steps.size)
  claim if is_at_farthest(steps) or has_turned_away(steps, cycle) { result.is_empty() }

  var lulls = List<Lull>()
  if has_moved_away(steps, cycle) { return lulls }
  for end in quietest_ends(steps, cycle) {
    if steps[end..].sum(step => step.used) <= 0 { continue }
    stills = stillnesses(steps[..end], cycle)
    earliest = stills.min_by(still => still.first) else continue
    setback = largest_setback(steps[earliest.first..])
    for still in stills {
      // Less than a cycle before it can't show that it wasn't just slow use.
      if still.jitter > 0 and steps[still.first].from - steps[0].from < cycle.length() { continue }
      if is_back_in_use(steps[still.first..], max(still.jitter, setback)) {
        lulls.push(Lull { still: Stillness { ..still, has_ended: true }, end })
      }
    }
  }

  lulls
}

// Says whether steps that begin with a stillness leave its band, and not by drifting away.
fn is_back_in_use(steps: [Step], jitter: i128) -> Bool {
  F64(longest_advance(steps)) > F64(band_jitters) * F64(max(jitter, 1))
    and not is_drifting_away(steps)
}

// It would take too long to look for a pause before every recent step. So for each of the latest
// cycles, this returns the step that follows the cycle in which the level moved least.
fn quietest_ends(steps: [Step], cycle: Cycle) -> List<Size> {
  claim result.all(end => end < steps.size)

  var quietest = Map<Int, Quiet>(), since = 0s, first = steps.size, moved = 0.0
  for end in reverse 1..steps.size {
    age = since / cycle.length()
    if age >= resuming_cycles { break }
    while first > 0 and steps[first - 1].to > steps[end - 1].to - cycle.length() {
      first -= 1
      moved += F64(steps[first].used)
    }

    moved -= F64(steps[end].used)
    if quietest.get(age) is not some(other) or moved.abs() < other.moved {
      quietest[age] = Quiet { end, moved: moved.abs() }
    }

    since += steps[end].to - steps[end].from
  }

  quietest.map((_, quiet) => quiet.end)
}

data Quiet { end: Size, moved: F64 }
