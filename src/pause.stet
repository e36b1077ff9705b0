// Finds the pause that a history ends in. Readings can't tell a pause from a stop, so its length
// decides.
import ./changes { first_after, has_turned_away, start_of_later_half }
import ./cycle { Cycle }
import ./ledger { Step }
import ./ordinary { are_in_order, time_watched }
import ./pattern { Pattern, hours_in, used_in }
import ./readings { widest_move }
import ./trend {
  has_been_as_near, has_come_nearer, is_at_farthest, is_at_nearest, is_drifting_away, largest_swing,
}

// A pause becomes a stop once it has lasted for both of these. Readings can't show whether anything
// was used around a refill, so only the time that was watched counts.
const stop_length = 14 * 24h
const stop_cycles = 3

// A level stands still if it stays within a band this many times as wide as its jitter.
pub const band_jitters = 3

// Where a level came to rest is judged from at most this many of the latest cycles.
const resting_cycles = 3

// In the steps from position `first` on, the level stood still apart from this much jitter.
pub data Stillness { first: Size, jitter: i128, has_ended: Bool = false }

// Returns where a pause may have begun. That's after the level's last move, or before its last
// jitter. Both are given, since what looks like jitter may have been slow use.
pub fn stillnesses(steps: [Step], cycle: Cycle) -> List<Stillness> {
  proved require are_in_order(steps)
  claim result.all(still => still.first < steps.size)
  claim if is_at_farthest(steps) or has_turned_away(steps, cycle) { result.is_empty() }
  claim if ends_in_pause(steps, cycle)
      and not is_at_farthest(steps)
      and not has_turned_away(steps, cycle) {
    result.first() is some(still)
      and still.first == before_stillness(steps).size
      and still.jitter == 0
  }

  if has_moved_away(steps, cycle) { return [] }
  unmoved = after_last_move(steps)
  var found: List<Stillness> = [Stillness { first: unmoved, jitter: 0 }]
  if still_apart_from_jitter(steps[..unmoved], cycle) is some(still) {
    // A flicker doesn't begin a new pause in what has become a stop.
    if is_stop(steps[still.first..], cycle) and is_only_jitter(still, steps[..unmoved], cycle) {
      found.clear()
    }

    found.push(still)
  }

  found.filter(
    still => still.first < steps.size and length_of(steps[still.first..]) >= cycle.length()
  )
}

// No pause brings back a date that the level has lost by moving away.
pub fn has_moved_away(steps: [Step], cycle: Cycle) -> Bool {
  proved require are_in_order(steps)
  claim result == (is_at_farthest(steps) or has_turned_away(steps, cycle))

  later = steps[start_of_later_half(steps, cycle)..]
  has_turned = later.all(step => step.used <= 0) and is_drifting_away(later)
  has_turned or not has_come_nearer(steps)
}

// Says whether these steps are a pause in the use that `before` was learned from, and not a stop.
pub fn is_pause(still: [Step], jitter: i128, before: Pattern) -> Bool {
  proved require are_in_order(still)

  first = still.first() else return false
  overrun = time_watched(still) - longest_pause(before.cycle)
  if jitter == 0 { return overrun < 0s }

  // Jitter hides the last of the use, so the pause may have begun later than it seems.
  may_be_shorter = overrun < before.cycle.length()
    and before.expected_use(first.from, first.from + overrun) <= F64(jitter)
  (overrun < 0s or may_be_shorter) and is_missing_use(still, before)
}

// Jitter can hide all of a slow use, which hasn't paused unless half of it is missing.
pub fn is_missing_use(still: [Step], before: Pattern) -> Bool {
  missing = still.sum(step => before.expected_use(step.from, step.to)) - used_in(still)
  missing > before.average_rate() * hours_in(still) / 2.0
}

pub fn is_stop(still: [Step], cycle: Cycle) -> Bool {
  proved require are_in_order(still)

  time_watched(still) >= longest_pause(cycle)
}

fn longest_pause(cycle: Cycle) -> Duration { max(stop_length, cycle.length() * stop_cycles) }

// Says whether the stillness can't be slow use, because it came after a cycle of use that was well
// beyond its jitter, and its last move took the level to nowhere new.
fn is_only_jitter(still: Stillness, steps: [Step], cycle: Cycle) -> Bool {
  require still.first < steps.size
  claim if is_at_nearest(steps) { not result }

  before = steps[..still.first]
  last_cycle = before[first_after(steps[still.first].from - cycle.length(), before)..]
  used_in(last_cycle) > F64(band_jitters) * F64(still.jitter)
    and has_been_as_near(steps, still.first)
}

fn length_of(steps: [Step]) -> Duration {
  last = steps.last() else return 0s
  last.to - steps[0].from
}

fn after_last_move(steps: [Step]) -> Size {
  claim result <= steps.size and steps[..result] == before_stillness(steps)

  last = steps.find_last_where(step => step.used != 0) else return 0
  last + 1
}

// Finds the most steps, back from the latest, that keep to a narrow band. A level that has never
// left that band was never approaching.
fn still_apart_from_jitter(steps: [Step], cycle: Cycle) -> Stillness? {
  proved require are_in_order(steps)
  claim if result is some(still) { still.first < steps.size }

  end = try steps.last()?.to
  if is_drifting_away(steps[start_of_later_half(steps, cycle)..]) { return none }

  // Any gauge may flicker by 1, and a tank's contents may swell and shrink over a cycle.
  var jitter = max(largest_swing(steps[first_after(end - cycle.length(), steps)..]), 1)
  var height: i128 = 0, low: i128 = 0, high: i128 = 0
  var band = Stillness { first: steps.size, jitter }
  for i, step in reverse steps {
    invariant -widest_move * (steps.size - i)
      <= low
      <= height
      <= high
      <= widest_move * (steps.size - i)

    height += step.used
    low = min(low, height)
    high = max(high, height)
    jitter = max(jitter, -step.used)
    if high - low <= band_jitters * jitter { band = Stillness { first: i, jitter } }
  }

  if band.first == 0 { return none }
  first = band.first + steps_to_rest(steps[band.first..], cycle)
  if first == steps.size or is_drifting_away(steps[first..]) { return none }
  Stillness { ..band, first }
}

// The band takes in the last of the use too. That's over when the level first comes as near its
// limit as one of the latest readings.
fn steps_to_rest(band: [Step], cycle: Cycle) -> Size {
  claim result <= band.size

  end = band.last()?.to else return 0
  latest = first_after(end - min(length_of(band) / 2, cycle.length() * resting_cycles), band)
  var height: i128 = 0, resting: i128 = 0, first = band.size
  for i, step in reverse band {
    invariant -widest_move * (band.size - i) <= height <= widest_move * (band.size - i)

    height += step.used
    if i >= latest { resting = max(resting, height) }
    if height <= resting { first = i }
  }

  first
}

// The level came nearer its limit than ever, and has since been exactly still for a cycle or more,
// but has been seen to be for under 14 days or three cycles.
pub spec fn ends_in_pause(steps: [Step], cycle: Cycle) -> Bool {
  first = steps.get(before_stillness(steps).size) else return false
  seen = steps[before_stillness(steps).size..].sum(step => (step.to - step.from).micros())
  is_at_nearest(before_stillness(steps))
    and cycle.length().micros() <= (steps[steps.size - 1].to - first.from).micros()
    and seen < max(336h.micros(), 3 * cycle.length().micros())
}

pub spec fn before_stillness(steps: [Step]) -> [Step] {
  claim result.size <= steps.size and result == steps[..result.size]
  claim every i in result.size..steps.size { steps[i].used == 0 }
  claim result.is_empty() or steps[result.size - 1].used != 0

  last = steps.last() else return []
  if last.used == 0 { before_stillness(steps[..steps.size - 1]) } else { steps }
}
