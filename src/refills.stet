// Works out how large a setback has to be to count as a refill, when the caller hasn't said.
import ./ledger { Step, separate }
import ./readings { Amount, Limit, Reading, widest_move }

// A gauge jitters if at least one in this many of its moves is a small setback.
const jitter_odds = 8

// How far jitter reaches, in medians of those small setbacks. For normally distributed jitter, this
// is about five standard deviations.
const jitter_reach = 12

// A few readings may not show that a gauge jitters. So a setback's size doesn't make it a refill if
// it's within both this many usual moves and this percentage of the level's range.
const trifle_moves = 8
const trifle_percent = 2

// A setback may be jitter if it's within this percentage of the limit, however small the range is.
const limit_percent = 5

// A setback stands out if it's over this many times the largest jitter.
const standout_ratio = 2

// A step is brief if the usual step of use takes over this many times as long.
const brevity_ratio = 10

// The difference between two headrooms.
type Gain = i128 where -2 * widest_move <= it <= 2 * widest_move

pub fn smallest_refill(readings: [Reading], limit: Limit) -> i128 {
  claim result >= 1

  // However the gauge behaves, a large enough setback is a refill.
  claim every low: Int, high: Int {
    if stays_between(readings, limit, low, high) { result <= surest_refill(limit, high - low) }
  }

  headrooms: List<Amount> = readings.map(reading => limit.headroom(reading.level))
  range = range_of(headrooms)
  by_size = min(largest_ordinary_setback(headrooms), most_jitter(headrooms, limit)) + 1
  steps = separate(readings, limit, by_size).steps
  smallest_by_timing(steps, range * trifle_percent / 100) else by_size
}

// Refills that come every other reading look just like jitter. But no usable gauge jitters over a
// quarter of its range, and a tank whose refills were missed would seem to last forever. A disk
// that's always nearly full shows little of its range, so there the limit stands for its size.
pub fn most_jitter(headrooms: [Amount], limit: Limit) -> i128 {
  max(range_of(headrooms) / 4, limit.headroom(0).abs() * limit_percent / 100)
}

// A setback that's too small to be a refill by its size may be one by its timing. It may be the
// start or the end of a larger refill, or be more than a trifle and come all at once. Either way it
// has to stand out, so that jitter isn't taken for a refill.
fn smallest_by_timing(steps: [Step], trifle: i128) -> Amount? {
  claim if result is some(size) { size >= 1 and steps.any(step => step.used == -size) }

  usual = usual_use(steps)
  var edges = Set<Moment>()
  for step in steps {
    if step.is_refill() { edges.extend([step.from, step.to]) }
  }

  // Any gauge may flicker by 1. Jitter goes both ways, so it also shows as brief spurts of use.
  var jitter: Amount = 1, suspects = List<Amount>()
  for step in steps {
    is_brief = step.micros() < (usual?.micros() else 0) / brevity_ratio
    if step.used >= 0 {
      if is_brief and usual is some(other) and outpaces(step, other) {
        jitter = max(jitter, step.used)
      }
    } else if edges.has(step.from) or edges.has(step.to) or (is_brief and -step.used > trifle) {
      suspects.push(-step.used)
    } else {
      jitter = max(jitter, -step.used)
    }
  }

  suspects.filter(size => size > standout_ratio * jitter).min()
}

// Returns the step of use that takes the median time.
fn usual_use(steps: [Step]) -> Step? {
  var uses = steps.filter(step => step.used > 0)
  uses.sort_by_int(step => step.micros())
  uses.get((uses.size - 1) / 2)
}

fn outpaces(step: Step, usual: Step) -> Bool {
  claim result == (step.used * usual.micros() > standout_ratio * usual.used * step.micros())

  // It divides, since `stet add` warns of a guard on a product of three.
  (step.used * usual.micros() - 1).floor_div(standout_ratio) >= usual.used * step.micros()
}

// The limit is counted in, at a headroom of 0.
fn range_of(headrooms: [Amount]) -> i128 {
  max(headrooms.max() else 0, 0) - min(headrooms.min() else 0, 0)
}

fn largest_ordinary_setback(headrooms: [Amount]) -> i128 {
  claim 0 <= result <= 24 * widest_move

  // A coarse gauge mostly stands still, which says nothing about the size of its moves.
  var gains = List<Gain>()
  for i in 1..headrooms.size {
    if headrooms[i] != headrooms[i - 1] { gains.push(headrooms[i] - headrooms[i - 1]) }
  }

  // Moves in both directions count, so that a steady drift away from the limit isn't sudden.
  usual_move = median_size(gains) else return 0
  small = usual_move + usual_move / 2
  trifle = min(usual_move * trifle_moves, range_of(headrooms) * trifle_percent / 100)
  ordinary = max(small, trifle)
  small_setbacks = gains.filter(gain => 0 < gain <= small)
  jitter = median_size(small_setbacks) else return ordinary

  // A lone one is more likely a small top-up, and mustn't hide the larger refills.
  is_jittery = small_setbacks.size >= 2 and small_setbacks.size * jitter_odds >= gains.size
  if is_jittery { max(ordinary, jitter * jitter_reach) } else { ordinary }
}

// Of two middle sizes this takes the smaller, so that one refill stands out beside one step of use.
fn median_size(moves: [Gain]) -> Gain? {
  claim if result is some(size) { size >= 0 }

  sizes: List<Gain> = moves.map(move => max(move, -move))
  sizes.sorted().get((moves.size - 1) / 2)
}

// The least that's over both a quarter of the range and 5% of the limit, whatever its sign.
pub spec fn surest_refill(limit: Limit, range: Int) -> Int {
  max(range / 4, level_of(limit).abs() / 20) + 1
}

// The limit and all of the levels are from `low` to `high`.
pub spec fn stays_between(readings: [Reading], limit: Limit, low: Int, high: Int) -> Bool {
  low <= level_of(limit) <= high and every reading in readings { low <= reading.level <= high }
}

spec fn level_of(limit: Limit) -> Int {
  match limit {
    :falls_to(floor) => floor
    :rises_to(ceiling) => ceiling
  }
}
