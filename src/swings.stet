// Finds a regular swing, such as a thermostat's, whose two sides mustn't be taken for use and
// refills.
import ./clock { shown_at }
import ./cycle { Cycle }
import ./ledger { Step }
import ./ordinary { average_pace, gaps_in }
import ./readings { Amount }
import ./trend { largest_swing }

// A swing is regular once it has gone on for this many cycles, and has kept its period for this
// many tenths of the time.
const swing_cycles = 3
const regular_tenths = 9

// With fewer swings than this, jitter may seem regular by chance.
const fewest_swings = 12

// A trough is the position of a step that begins with the level at its nearest to the limit.
pub data Swing { period: Duration, troughs: List<Size> }

// Returns the swing that the steps end in.
pub fn regular_swing(steps: [Step], cycle: Cycle) -> Swing? {
  claim if result is some(swing) { swing.troughs.all(trough => trough < steps.size) }

  end = try steps.last()?.to
  sizes = List.filled_by(swing_cycles, age => {
    earlier = steps[..steps.partition_point(step => step.to <= end - cycle.length() * age)]
    first = earlier.partition_point(step => step.to <= end - cycle.length() * (age + 1))
    largest_swing(earlier[first..])
  })

  // Any gauge may flicker by 1.
  size = try sizes.min()
  if size <= 1 { return none }
  troughs = troughs_in(steps, F64(size) / 2.0)
  times = troughs.map(trough => steps[trough].from)
  if times.size < 2 { return none }
  periods = List.filled_by(times.size - 1, i => times[i + 1] - times[i])
  swing = Swing { period: try periods.sorted().get(periods.size / 2), troughs }
  var regular = 0s
  for period in periods {
    if swing.is_about(period) { regular += period }
  }

  (first, last) = (times[0], times[times.size - 1])
  has_lasted = end - max(steps[0].from, first - swing.period * 2) >= cycle.length() * swing_cycles
  is_regular = regular * 10 >= (last - first) * regular_tenths
  if has_lasted and is_regular and end - last <= swing.period * 2 { swing } else { none }
}

// Says whether what seems a stillness from position `first` on is a swing that was there all along,
// and whose troughs have kept up over half of their pace.
pub fn is_only_swinging(steps: [Step], first: Size, cycle: Cycle) -> Bool {
  swing = regular_swing(steps, cycle) else return false
  (start, end) = (swing.troughs.first() else return false, swing.troughs.last() else return false)
  middle = swing.troughs.first_where(trough => trough >= first and trough > start) else return false
  start < middle < end
    and steps[start].from - steps[0].from <= swing.period * 2
    and average_pace(steps[middle..end]) > max(average_pace(steps[start..middle]), 0.0) / 2.0
}

fn Swing.is_about(self, period: Duration) -> Bool {
  period * 2 <= @period * 3 and @period * 2 <= period * 3
}

// Finds each turn that has a move of over `depth` on both sides.
fn troughs_in(steps: [Step], depth: F64) -> List<Size> {
  claim result.all(trough => trough < steps.size)

  // `moved` is how far the level has come toward its limit since its farthest or nearest so far.
  var troughs = List<Size>(), nearest: Size? = none, moved = 0.0
  for i, step in steps {
    invariant if nearest is some(trough) { trough <= i }

    moved += F64(step.used)
    if moved > (if nearest is none { depth } else { 0.0 }) {
      nearest = i + 1
      moved = 0.0
    } else if nearest is some(trough) and moved < -depth {
      troughs.push(trough)
      nearest = none
    }

    if nearest is none { moved = max(moved, 0.0) }
  }

  troughs
}

// A swing that no pattern can follow would pass for uneven use. So this makes each swing of it one
// step, and leaves out the unfinished one at either end. Returns none if there's no such swing.
pub fn whole_swings(steps: [Step], cycle: Cycle) -> List<Step>? {
  claim if result is some(whole) { whole.size >= 2 }

  swing = try regular_swing(steps, cycle)
  may_be_chance = swing.troughs.size <= fewest_swings

  // Steps as long as a cycle would show no busy hours.
  is_too_slow = swing.period >= cycle.length()
  if may_be_chance or is_too_slow or swing.fits_a_pattern(steps, cycle) { return none }
  whole = swing.as_whole_steps(steps)

  // A forecast needs two steps to compare.
  if whole.size >= 2 { whole } else { none }
}

// Says whether the swing shows alike in each cycle, so that a pattern's rates and peaks follow it.
fn Swing.fits_a_pattern(self, steps: [Step], cycle: Cycle) -> Bool {
  require not @troughs.is_empty(), @troughs.all(trough => trough < steps.size)

  // It does if most of its troughs come exactly a cycle after another.
  times = Set.of(@troughs.map(trough => steps[trough].from))
  if 2 * times.count(at => times.has(at - cycle.length())) > times.size { return true }

  // Otherwise it has to divide the cycle. If it's over within a part, only a peak can show it, and
  // that needs readings at the same times in each cycle.
  (first, last) = (steps[@troughs[0]].from, steps[@troughs[@troughs.size - 1]].from)
  is_read_alike = steps.any(step => step.from == last - cycle.length())
  @divides(cycle, first, last) and (is_read_alike or @period > cycle.part_length)
}

// Says whether a whole number of swings came in each cycle, from the first trough to the last.
fn Swing.divides(self, cycle: Cycle, first: Moment, last: Moment) -> Bool {
  cycles = (shown_at(last, cycle) - shown_at(first, cycle)).float_seconds()
    / cycle.length().float_seconds()
  count = F64(@troughs.size - 1)

  // Jitter moves a trough a little. A slow swing gets more leeway, since it would blur busy hours.
  leeway = if @period * 6 < cycle.length() { 0.1 } else { 0.25 }
  (count - (count / cycles).round() * cycles).abs() < leeway
}

// Steps are kept as they are if they came before the swing set in, or are in a swing that has a
// gap or is far off its period.
fn Swing.as_whole_steps(self, steps: [Step]) -> List<Step> {
  require not @troughs.is_empty(), @troughs.all(trough => trough < steps.size)

  var whole = List<Step>()
  start = @troughs[0]
  if steps[start].from - steps[0].from > @period * 2 { whole.extend(steps[..start]) }
  for i in 1..@troughs.size {
    to = @troughs[i]
    within = steps[..to].last_items(max(to - @troughs[i - 1], 0))
    if as_one_step(within) is some(step) and @is_about(step.to - step.from) {
      whole.push(step)
    } else {
      whole.extend(within)
    }
  }

  whole
}

// Returns none if there's a gap between two of the steps.
fn as_one_step(steps: [Step]) -> Step? {
  (first, last) = (try steps.first(), try steps.last())
  if gaps_in(steps) > 0 { return none }
  Step { ..first, to: last.to, used: try Amount.of(steps.sum(step => step.used)) }
}
