// Finds the pauses in a history, and what their old habits would give if use resumed. A stillness
// is any stretch in which the level stood still, and it's a pause if it interrupted an approach.
// Readings can't tell a pause from a stop, so its length decides.
import ./approach {
  before_stillness, ends_in_pause, forgetting_keeps_an_approach, forgetting_keeps_it_in_reach,
  has_limit_in_reach, is_paused_approach, pausing_gives_nothing_back,
}
import ./changes {
  first_after, forget_old_habits, has_turned_away, keeps_recent, start_of_later_half,
}
import ./cycle { Cycle }
import ./ledger { Step }
import ./ordinary { are_in_order, hours_in, time_watched, used_in }
import ./outlook { Projection, project }
import ./pattern { Pattern, learn }
import ./readings { Amount, calendar_end, widest_move }
import ./swings { is_only_swinging }
import ./trend {
  has_been_as_near, has_come_nearer, is_at_farthest, is_at_nearest, is_drifting_away,
  largest_setback, largest_swing, longest_advance,
}

// A pause becomes a stop once it has lasted for both of these. Readings can't show whether anything
// was used around a refill, so only the time that was watched counts.
const stop_length = 14 * 24h
const stop_cycles = 3

// A pause is allowed for until this many cycles have been watched since it ended.
const resuming_cycles = 3

// A level stands still if it stays within a band this many times as wide as its jitter.
const band_jitters = 3

// Where a level came to rest is judged from at most this many of the latest cycles.
const resting_cycles = 3

// From the step at position `first` until the one at `end`, the level stood still apart from this
// much jitter. It's still going on if there's no step at `end`.
data Stillness { first: Size, end: Size, jitter: i128 }

// The pause began at position `first`, and `forgotten` steps came before the habit that it
// interrupted. `resumed` is what that habit gives if it goes on from the last reading.
pub data Pause { first: Size, forgotten: Size, resumed: Projection }

// The steps may end in any of the `ongoing` pauses, and use has lately `ended` the others. Each
// list is soonest first.
pub data Pauses { ongoing: List<Pause>, ended: List<Pause> }

pub fn pauses_in(steps: [Step], cycle: Cycle, at: Moment, headroom: Amount) -> Pauses {
  proved require are_in_order(steps), steps.all(step => step.refilled <= 0)
  claim every pause in result.ongoing {
    pause.fits(steps, cycle, at, headroom)
      and not is_at_farthest(steps)
      and not has_turned_away(steps, cycle)
  }

  claim if is_paused_approach(steps, cycle, headroom, at) { not result.ongoing.is_empty() }

  proof pausing_gives_nothing_back(steps, cycle)
  stills = stillnesses(steps, cycle)
  var ongoing = List<Pause>()
  for i, still in stills {
    invariant if i > 0 and is_paused_approach(steps, cycle, headroom, at) { not ongoing.is_empty() }

    ongoing.push(pause_from(still, steps, cycle, at, headroom) else continue)
  }

  Pauses {
    ongoing: soonest_first(ongoing),
    ended: ended_pauses(stills, steps, cycle, at, headroom),
  }
}

// Until use has gone on for long enough to be a habit, the pause that it ended passes for one, and
// makes the level seem to last far too long. `stills` are the stillnesses that the steps end in.
fn ended_pauses(
  stills: [Stillness],
  steps: [Step],
  cycle: Cycle,
  at: Moment,
  headroom: Amount,
) -> List<Pause> {
  require stills.all(still => still.first < steps.size)
  proved require are_in_order(steps), steps.all(step => step.refilled <= 0)
  claim every pause in result {
    headroom > 0
      and pause.resumed.is_dated_from(at)
      and steps.size >= 2
      and not is_at_farthest(steps)
      and not has_turned_away(steps, cycle)
  }

  if headroom <= 0 or has_moved_away(steps, cycle) { return [] }

  // Use that soon pauses again hasn't shown a habit of its own. So this looks back from the start
  // of any stillness that's going on, as well as from the last step.
  ongoing = stills.filter(still => not is_stop(steps[still.first..], cycle))
  var pauses = List<Pause>()
  for end in ongoing.map(still => still.first) + [steps.size] {
    invariant every pause in pauses { pause.resumed.is_dated_from(at) and steps.size >= 2 }

    // For the same reason, it looks back once more from the earliest pause that it finds.
    earliest = add_ended_pauses(edit pauses, steps[..end], cycle, at, headroom) else continue
    _ = add_ended_pauses(edit pauses, steps[..earliest], cycle, at, headroom)
  }

  soonest_first(pauses)
}

// Adds each pause that use ended in the latest of these steps, unless one that began at the same
// step is listed. Returns where the earliest of them began, whether or not it was listed.
fn add_ended_pauses(
  edit pauses: List<Pause>,
  steps: [Step],
  cycle: Cycle,
  at: Moment,
  headroom: Amount,
) -> Size? {
  proved require are_in_order(steps), steps.all(step => step.refilled <= 0)
  claim if result is some(first) { first < steps.size }
  claim every pause in pauses {
    (old pauses).any(listed => identical(listed, pause))
      or (pause.resumed.is_dated_from(at) and steps.size >= 2)
  }

  var starts = List<Size>()
  for still in ended_stillnesses(steps, cycle) {
    if not pauses.any(pause => pause.first == still.first) {
      pauses.push(pause_from(still, steps, cycle, at, headroom) else continue)
    }

    starts.push(still.first)
  }

  starts.min()
}

// If only old habits give a date, the first to be allowed for gives the likely time.
fn soonest_first(pauses: [Pause]) -> List<Pause> {
  claim result.size == pauses.size
  claim every pause in result { pauses.any(other => identical(other, pause)) }

  pauses.sorted_by(pause => pause.resumed.times()?.early else calendar_end)
}

// Returns none unless the stillness is a pause, in a habit that would give a date.
fn pause_from(
  still: Stillness,
  steps: [Step],
  cycle: Cycle,
  at: Moment,
  headroom: Amount,
) -> Pause? {
  require still.first < still.end <= steps.size
  proved require are_in_order(steps), steps.all(step => step.refilled <= 0)
  claim if result is some(pause) { pause.fits(steps, cycle, at, headroom) }
  claim if still.jitter == 0
      and still.first == before_stillness(steps).size
      and ends_in_pause(steps, cycle)
      and has_limit_in_reach(steps[..still.first], cycle, headroom, at) {
    result is not none
  }

  var before = copy steps[..still.first]
  forget_old_habits(edit before, cycle)
  proof forgetting_keeps_an_approach(steps[..still.first], before, cycle)
  proof forgetting_keeps_it_in_reach(steps[..still.first], before, cycle, headroom, at)
  if before.size < 2 { return none }
  habit = learn(before, cycle)
  if not is_pause(still, steps, habit.pattern) { return none }
  if still.jitter > 0 and is_only_swinging(steps[..still.end], still.first, cycle) { return none }
  resumed = project(before, habit, at, headroom)
  if resumed.times() is none { return none }
  Pause { first: still.first, forgotten: still.first - before.size, resumed }
}

// Says whether a stillness is a pause in the use that `before` was learned from. One that use has
// ended wasn't a stop, however long it lasted.
fn is_pause(still: Stillness, steps: [Step], before: Pattern) -> Bool {
  require still.first < still.end <= steps.size
  proved require are_in_order(steps)

  during = steps[still.first..still.end]
  if still.end == steps.size and is_surely_stop(during, still.jitter, before) { return false }
  still.jitter == 0 or is_missing_use(during, before)
}

// Jitter hides the last of the use, so a stillness may have begun later than it seems.
fn is_surely_stop(during: [Step], jitter: i128, before: Pattern) -> Bool {
  require not during.is_empty()
  proved require are_in_order(during)

  (from, overrun) = (during[0].from, time_watched(during) - longest_pause(before.cycle))
  if overrun < 0s { return false }
  may_be_shorter = jitter > 0
    and overrun < before.cycle.length()
    and before.expected_use(from, from + overrun) <= F64(jitter)
  not may_be_shorter
}

// Says whether a stillness is too long to be a pause, if it began when it seems to have.
fn is_stop(during: [Step], cycle: Cycle) -> Bool {
  proved require are_in_order(during)

  time_watched(during) >= longest_pause(cycle)
}

fn longest_pause(cycle: Cycle) -> Duration { max(stop_length, cycle.length() * stop_cycles) }

// Jitter can hide all of a slow use, which hasn't paused unless half of it is missing.
fn is_missing_use(during: [Step], before: Pattern) -> Bool {
  missing = during.sum(step => before.expected_use(step.from, step.to)) - used_in(during)
  missing > before.average_rate() * hours_in(during) / 2.0
}

// Returns the stillnesses that the steps end in. One begins after the level's last move, and one
// before its last jitter. Both are given, since what looks like jitter may have been slow use.
fn stillnesses(steps: [Step], cycle: Cycle) -> List<Stillness> {
  proved require are_in_order(steps)
  claim result.all(still => still.first < still.end == steps.size)
  claim if is_at_farthest(steps) or has_turned_away(steps, cycle) { result.is_empty() }
  claim if ends_in_pause(steps, cycle)
      and not is_at_farthest(steps)
      and not has_turned_away(steps, cycle) {
    result.first() is some(still)
      and still.first == before_stillness(steps).size
      and still.jitter == 0
  }

  if has_moved_away(steps, cycle) { return [] }
  unmoved = after_last_move(steps)
  var found: List<Stillness> = [Stillness { first: unmoved, end: steps.size, jitter: 0 }]
  if still_apart_from_jitter(steps[..unmoved], cycle) is some(still) {
    // A flicker doesn't begin a new pause in what has become a stop.
    if is_stop(steps[still.first..], cycle) and is_only_jitter(still, steps[..unmoved], cycle) {
      found.clear()
    }

    // It goes on through the steps that didn't move.
    found.push(Stillness { ..still, end: steps.size })
  }

  found.filter(
    still => still.first < steps.size and length_of(steps[still.first..]) >= cycle.length()
  )
}

// No pause brings back a date that the level has lost by moving away.
fn has_moved_away(steps: [Step], cycle: Cycle) -> Bool {
  proved require are_in_order(steps)
  claim result == (is_at_farthest(steps) or has_turned_away(steps, cycle))

  later = steps[start_of_later_half(steps, cycle)..]
  has_turned = later.all(step => step.used <= 0) and is_drifting_away(later)
  has_turned or not has_come_nearer(steps)
}

// Says whether the stillness can't be slow use, because it came after a cycle of use that was well
// beyond its jitter, and its last move took the level to nowhere new.
fn is_only_jitter(still: Stillness, steps: [Step], cycle: Cycle) -> Bool {
  require still.first < steps.size
  claim if is_at_nearest(steps) { not result }

  before = steps[..still.first]
  last_cycle = before[first_after(steps[still.first].from - cycle.length(), before)..]
  used_in(last_cycle) > F64(band_jitters) * F64(still.jitter)
    and has_been_as_near(steps, still.first)
}

fn length_of(steps: [Step]) -> Duration {
  last = steps.last() else return 0s
  last.to - steps[0].from
}

fn after_last_move(steps: [Step]) -> Size {
  claim result <= steps.size and steps[..result] == before_stillness(steps)

  last = steps.find_last_where(step => step.used != 0) else return 0
  last + 1
}

// Finds the most steps, back from the latest, that keep to a narrow band. A level that has never
// left that band was never approaching.
fn still_apart_from_jitter(steps: [Step], cycle: Cycle) -> Stillness? {
  proved require are_in_order(steps)
  claim if result is some(still) { still.first < steps.size }

  end = try steps.last()?.to
  if is_drifting_away(steps[start_of_later_half(steps, cycle)..]) { return none }

  // Any gauge may flicker by 1, and a tank's contents may swell and shrink over a cycle.
  var jitter = max(largest_swing(steps[first_after(end - cycle.length(), steps)..]), 1)
  var height: i128 = 0, low: i128 = 0, high: i128 = 0
  var band = Stillness { first: steps.size, end: steps.size, jitter }
  for i, step in reverse steps {
    invariant -widest_move * (steps.size - i)
      <= low
      <= height
      <= high
      <= widest_move * (steps.size - i)

    height += step.used
    low = min(low, height)
    high = max(high, height)
    jitter = max(jitter, -step.used)
    if high - low <= band_jitters * jitter { band = Stillness { ..band, first: i, jitter } }
  }

  if band.first == 0 { return none }
  first = band.first + steps_to_rest(steps[band.first..], cycle)
  if first == steps.size or is_drifting_away(steps[first..]) { return none }
  Stillness { ..band, first }
}

// The band takes in the last of the use too. That's over when the level first comes as near its
// limit as one of the latest readings.
fn steps_to_rest(band: [Step], cycle: Cycle) -> Size {
  claim result <= band.size

  end = band.last()?.to else return 0
  latest = first_after(end - min(length_of(band) / 2, cycle.length() * resting_cycles), band)
  var height: i128 = 0, resting: i128 = 0, first = band.size
  for i, step in reverse band {
    invariant -widest_move * (band.size - i) <= height <= widest_move * (band.size - i)

    height += step.used
    if i >= latest { resting = max(resting, height) }
    if height <= resting { first = i }
  }

  first
}

// Returns the stillnesses that use has ended in the latest cycles.
fn ended_stillnesses(steps: [Step], cycle: Cycle) -> List<Stillness> {
  proved require are_in_order(steps)
  claim result.all(still => still.first < still.end < steps.size)
  claim if is_at_farthest(steps) or has_turned_away(steps, cycle) { result.is_empty() }

  var ended = List<Stillness>()
  if has_moved_away(steps, cycle) { return ended }
  for end in quietest_ends(steps, cycle) {
    if steps[end..].sum(step => step.used) <= 0 { continue }
    stills = stillnesses(steps[..end], cycle)
    earliest = stills.min_by(still => still.first) else continue
    setback = largest_setback(steps[earliest.first..])
    for still in stills {
      // Less than a cycle before it can't show that it wasn't just slow use.
      if still.jitter > 0 and steps[still.first].from - steps[0].from < cycle.length() { continue }
      if is_back_in_use(steps[still.first..], max(still.jitter, setback)) { ended.push(still) }
    }
  }

  ended
}

// Says whether steps that begin with a stillness leave its band, and not by drifting away.
fn is_back_in_use(steps: [Step], jitter: i128) -> Bool {
  F64(longest_advance(steps)) > F64(band_jitters) * F64(max(jitter, 1))
    and not is_drifting_away(steps)
}

// It would take too long to look for a pause before every recent step. So for each of the latest
// cycles, this returns the step that follows the cycle in which the level moved least.
fn quietest_ends(steps: [Step], cycle: Cycle) -> List<Size> {
  claim result.all(end => end < steps.size)

  var quietest = Map<Int, Quiet>(), since = 0s, first = steps.size, moved = 0.0
  for end in reverse 1..steps.size {
    age = since / cycle.length()
    if age >= resuming_cycles { break }
    while first > 0 and steps[first - 1].to > steps[end - 1].to - cycle.length() {
      first -= 1
      moved += F64(steps[first].used)
    }

    moved -= F64(steps[end].used)
    if quietest.get(age) is not some(other) or moved.abs() < other.moved {
      quietest[age] = Quiet { end, moved: moved.abs() }
    }

    since += steps[end].to - steps[end].from
  }

  quietest.map((_, quiet) => quiet.end)
}

data Quiet { end: Size, moved: F64 }

pub spec fn Pause.fits(self, steps: [Step], cycle: Cycle, at: Moment, headroom: Int) -> Bool {
  headroom > 0
    and @resumed.is_dated_from(at)
    and @forgotten + 2 <= steps.size
    and keeps_recent(steps, steps[@forgotten..], cycle)
}
