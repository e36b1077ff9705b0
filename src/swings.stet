// Finds a regular swing, such as a thermostat's, whose two sides mustn't be taken for use and
// refills.
import ./clock { shown_at }
import ./cycle { Cycle }
import ./ledger { Step }
import ./ordinary { average_pace, gaps_in }
import ./readings { Amount }
import ./trend { largest_swing }

// A swing is regular once it has gone on for this many cycles, and has kept its period for this
// many tenths of the time.
const swing_cycles = 3
const regular_tenths = 9

// With fewer swings than this, jitter may seem regular by chance.
const fewest_swings = 12

// A trough is the position of a step that begins with the level at its nearest to the limit.
pub data Swing { period: Duration, troughs: List<Size> }

// Returns the swing that the steps end in.
pub fn regular_swing(steps: [Step], cycle: Cycle) -> Swing? {
  claim if result is some(swing) { swing.troughs.all(trough => trough < steps.size) }

  end = try steps.last()?.to
  sizes = List.filled_by(swing_cycles, age => {
    earlier = steps[..steps.partition_point(step => step.to <= end - cycle.length() * age)]
    first = earlier.partition_point(step => step.to <= end - cycle.length() * (age + 1))
    largest_swing(earlier[first..])
  })

  // Any gauge may flicker by 1.
  size = try sizes.min()
  if size <= 1 { return none }
  troughs = troughs_in(steps, F64(size) / 2.0)
  times = troughs.map(trough => steps[trough].from)
  if times.size < 2 { return none }
  periods = List.filled_by(times.size - 1, i => times[i + 1] - times[i])
  swing = Swing { period: try periods.sorted().get(periods.size / 2), troughs }
  var regular = 0s
  for period in periods {
    if swing.is_about(period) { regular += period }
  }

  (first, last) = (times[0], times[times.size - 1])
  has_lasted = end - max(steps[0].from, first - swing.period * 2) >= cycle.length() * swing_cycles
  is_regular = regular * 10 >= (last - first) * regular_tenths
  if has_lasted and is_regular and end - last <= swing.period * 2 { swing } else { none }
}

// Says whether what seems a stillness from position `first` on is a swing that was there all along,
// and whose troughs have kept up over half of their pace.
pub fn is_only_swinging(steps: [Step], first: Size, cycle: Cycle) -> Bool {
  swing = regular_swing(steps, cycle) else return false
  (start, end) = (swing.troughs.first() else return false, swing.troughs.last() else return false)
  middle = swing.troughs.first_where(trough => trough >= first and trough > start) else return false
  start < middle < end
    and steps[start].from - steps[0].from <= swing.period * 2
    and average_pace(steps[middle..end]) > max(average_pace(steps[start..middle]), 0.0) / 2.0
}

fn Swing.is_about(self, period: Duration) -> Bool {
  period * 2 <= @period * 3 and @period * 2 <= period * 3
}

// Finds each turn that has a move of over `depth` on both sides.
fn troughs_in(steps: [Step], depth: F64) -> List<Size> {
  claim result.all(trough => trough < steps.size)

  // `moved` is how far the level has come toward its limit since its farthest or nearest so far.
  var troughs = List<Size>(), nearest: Size? = none, moved = 0.0
  for i, step in steps {
    invariant if nearest is some(trough) { trough <= i }

    moved += F64(step.used)
    if moved > (if nearest is none { depth } else { 0.0 }) {
      nearest = i + 1
      moved = 0.0
    } else if nearest is some(trough) and moved < -depth {
      troughs.push(trough)
      nearest = none
    }

    if nearest is none { moved = max(moved, 0.0) }
  }

  troughs
}

// A pattern can follow a swing that's read alike in each cycle. Any other would pass for uneven
// use, so this makes each swing of it one step, and leaves out the unfinished one at either end.
pub fn whole_swings(steps: [Step], cycle: Cycle) -> List<Step>? {
  claim if result is some(whole) { whole.size >= 2 }

  swing = try regular_swing(steps, cycle)
  if swing.troughs.size <= fewest_swings or swing.period >= cycle.length() { return none }
  (start, end) = (swing.troughs[0], swing.troughs[swing.troughs.size - 1])
  (first, last) = (steps[start].from, steps[end].from)
  cycles = (shown_at(last, cycle) - shown_at(first, cycle)).float_seconds()
    / cycle.length().float_seconds()
  count = F64(swing.troughs.size - 1)

  // Jitter moves a trough a little. A slow swing gets more leeway, since it would blur busy hours.
  leeway = if swing.period * 6 < cycle.length() { 0.1 } else { 0.25 }
  keeps_time = (count - (count / cycles).round() * cycles).abs() < leeway
  times = Set.of(swing.troughs.map(trough => steps[trough].from))
  if 2 * times.count(at => times.has(at - cycle.length())) > times.size { return none }
  is_read_alike = steps.any(step => step.from == last - cycle.length())
  if keeps_time and (is_read_alike or swing.period > cycle.part_length) { return none }

  var whole = List<Step>()
  if first - steps[0].from > swing.period * 2 { whole.extend(steps[..start]) }
  for i in 1..swing.troughs.size {
    to = swing.troughs[i]
    within = steps[..to].last_items(max(to - swing.troughs[i - 1], 0))
    if as_one_step(within) is some(step) and swing.is_about(step.to - step.from) {
      whole.push(step)
    } else {
      whole.extend(within)
    }
  }

  if whole.size >= 2 { whole } else { none }
}

// Returns none if there's a gap between two of the steps.
fn as_one_step(steps: [Step]) -> Step? {
  (first, last) = (try steps.first(), try steps.last())
  if gaps_in(steps) > 0 { return none }
  Step { ..first, to: last.to, used: try Amount.of(steps.sum(step => step.used)) }
}
