// Finds refills that were read so often on the way that no one step stands out from the jitter.
import ./ledger { moved_toward }
import ./readings { Amount, Limit, Reading, are_acceptable, widest_move }
import ./refills { largest_ordinary_setback }

// These refills are looked for among readings that are at least this far apart.
const stride = 1h

// A rise that goes on for more strides than this is a drift, and not a sudden refill.
const most_strides = 3

// Leaves out the readings in the middle of each such refill, so that it's a single step.
pub fn join_gradual_refills(readings: [Reading], limit: Limit, smallest: i128) -> List<Reading> {
  claim if are_acceptable(readings) { are_acceptable(result) }
  claim skips_only_refills(result, readings, limit, smallest)

  ends = gradual_refills(
    readings.map(reading => limit.headroom(reading.level)),
    strides(readings),
    smallest,
  )
  var kept = List<Reading>(), next = 0
  spec var positions: [Int] = []
  while next < readings.size {
    invariant positions.size == kept.size and 0 <= next <= readings.size
    invariant every k, i in positions { 0 <= i < next and kept[k] == readings[i] }
    invariant if kept.is_empty() {
      next == 0
    } else {
      positions[0] == 0 and is_one_step(positions[kept.size - 1], next, readings, limit, smallest)
    }

    invariant every k in 0..kept.size - 1 {
      is_one_step(positions[k], positions[k + 1], readings, limit, smallest)
    }

    kept.push(readings[next])
    spec positions = positions + [next]
    end = ends.get(next) else next
    is_refill = next < end < readings.size
      and readings[next].at < readings[end].at
      and limit.headroom(readings[end].level) - limit.headroom(readings[next].level) >= smallest
    next = if is_refill { end } else { next + 1 }
  }

  kept
}

spec fn is_one_step(from: Int, to: Int, readings: [Reading], limit: Limit, smallest: Int) -> Bool {
  to == from + 1
    or (0 <= from < to < readings.size
      and readings[from].at < readings[to].at
      and -moved_toward(limit, readings[from], readings[to]) >= smallest)
}

// Both lists begin and end alike, and each step of `kept` is a step of `readings` or a refill.
pub spec fn skips_only_refills(
  kept: [Reading],
  readings: [Reading],
  limit: Limit,
  smallest: Int,
) -> Bool {
  kept.first() == readings.first()
    and kept.last() == readings.last()
    and (every reading in kept { readings.has(reading) })
    and every k in 0..kept.size - 1 {
      -moved_toward(limit, kept[k], kept[k + 1]) >= smallest or any i in 0..readings.size - 1 {
        readings[i] == kept[k] and readings[i + 1] == kept[k + 1]
      }
    }
}

// From one of these times to the other, no reading is more than `gain` farther from the limit than
// an earlier one, or `smallest` nearer. So if that's what was gained in all, the first reading is
// the nearest and the last is the farthest.
pub spec fn is_one_rise(
  from: Moment,
  to: Moment,
  gain: Int,
  readings: [Reading],
  limit: Limit,
  smallest: Int,
) -> Bool {
  every earlier in readings {
    every later in readings {
      if from <= earlier.at <= later.at <= to {
        -gain <= moved_toward(limit, earlier, later) < smallest
      }
    }
  }
}

// Returns the positions of readings that are a stride apart, and of the last one.
fn strides(readings: [Reading]) -> List<Int> {
  claim result.all(mark => 0 <= mark < readings.size)

  var marks = List<Int>()
  for i, reading in readings {
    is_due = marks.last() is not some(last) or reading.at - readings[last].at >= stride
    if is_due or i == readings.size - 1 { marks.push(i) }
  }

  marks
}

// Maps the position at which each gradual refill begins to the one at which it ends.
fn gradual_refills(headrooms: [Amount], marks: [Int], smallest: i128) -> Map<Int, Int> {
  require marks.all(mark => 0 <= mark < headrooms.size)

  sampled: List<Amount> = marks.map(mark => headrooms[mark])
  bar = max(largest_ordinary_setback(sampled) + 1, smallest)
  var ends = Map<Int, Int>(), run = 0, last_end = 0
  for at in 0..marks.size {
    invariant 0 <= run <= at and (last_end == 0 or 0 < last_end < headrooms.size)

    if at + 1 < marks.size and sampled[at + 1] - sampled[at] >= bar {
      run += 1
      continue
    }

    if 1 <= run <= most_strides {
      // The refill may reach a little way into the strides on either side.
      from = max(marks[max(at - run - 1, 0)], last_end)
      to = marks[min(at + 1, marks.size - 1)]
      if rise_between(headrooms, from, to) is some((low, high))
          and is_gradual(headrooms[low..high + 1], smallest) {
        ends[low] = high
        last_end = high
      }
    }

    run = 0
  }

  ends
}

// Returns where the largest rise from `from` to `to` begins and ends.
fn rise_between(headrooms: [Amount], from: Int, to: Int) -> (Int, Int)? {
  require 0 <= from < headrooms.size, 0 <= to < headrooms.size
  claim if result is some((low, high)) { 0 <= low <= high < headrooms.size }

  var lowest = from, rise: (Int, Int)? = none, largest: i128 = 0
  for i in from..to + 1 {
    if headrooms[i] <= headrooms[lowest] { lowest = i }
    if headrooms[i] - headrooms[lowest] > largest {
      largest = headrooms[i] - headrooms[lowest]
      rise = (lowest, i)
    }
  }

  rise
}

// Says whether some of a rise would count as negative use, if it were taken a step at a time. A
// little is let pass beside a single jump, since that's more likely jitter.
fn is_gradual(rise: [Amount], smallest: i128) -> Bool {
  var missed: i128 = 0, jumps = 0
  for i in 1..rise.size {
    invariant -2 * widest_move * i <= missed <= 2 * widest_move * i

    gain = rise[i] - rise[i - 1]
    if gain >= smallest { jumps += 1 } else { missed += gain }
  }

  missed >= smallest or (missed > 0 and jumps >= 2)
}
