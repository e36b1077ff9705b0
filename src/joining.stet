// Makes each gradual refill a single step, once it's been checked that the step would hide no use
// that's as large as a refill.
import ./ledger { gain_between, moved_toward }
import ./readings { Amount, Limit, Reading, acceptable_readings_are_sorted, are_acceptable }
import ./rises { Stretch }

// Leaves out the readings in the middle of each rise that's a refill. The rises come in order.
pub fn join_refills(
  readings: [Reading],
  rises: [Stretch],
  limit: Limit,
  smallest: i128,
) -> List<Reading> {
  claim if are_acceptable(readings) {
    are_acceptable(result) and hides_no_falls(result, readings, limit, smallest)
  }

  claim skips_only_refills(result, readings, limit, smallest)

  var kept = List<Reading>(), next = 0, pending: Size = 0
  spec var positions: [Int] = []
  while next < readings.size {
    // There's a position for each reading that's kept.
    invariant positions.size == kept.size and 0 <= next <= readings.size

    // It says where that reading came from.
    invariant every k, i in positions { 0 <= i < next and kept[k] == readings[i] }
    invariant if kept.is_empty() {
      next == 0
    } else {
      positions[0] == 0 and is_one_step(positions[kept.size - 1], next, readings, limit, smallest)
    }

    // Each step so far is one that was read, or a refill that passed the check.
    invariant every k in 0..kept.size - 1 {
      is_one_step(positions[k], positions[k + 1], readings, limit, smallest)
    }

    kept.push(readings[next])
    spec positions = positions + [next]
    while pending < rises.size and rises[pending].from < next { pending += 1 }
    end = if rises.get(pending) is some(rise) and rise.from == next { rise.to } else { next }
    is_refill = next < end < readings.size
      and readings[next].at < readings[end].at
      and gain_between(readings[next], readings[end], limit) >= smallest
      and keeps_rising(readings, next, end, limit, smallest)
    next = if is_refill { end } else { next + 1 }
  }

  proof steps_hide_no_falls(kept, positions, readings, limit, smallest)
  kept
}

// Says whether the level stays between its levels at these two positions, and never falls back by
// the smallest refill.
fn keeps_rising(readings: [Reading], from: Int, to: Int, limit: Limit, smallest: i128) -> Bool {
  require 0 <= from <= to < readings.size
  claim if result { rises_throughout(from, to, readings, limit, smallest) }

  whole = gain_between(readings[from], readings[to], limit)
  var most: Amount = 0
  for i in from..to + 1 {
    invariant every j in from..i {
      0 <= -moved_toward(limit, readings[from], readings[j]) <= most <= whole
    }

    // A fall from any earlier reading is no larger than the one from the farthest.
    invariant every j in from..i {
      every earlier in from..=j {
        moved_toward(limit, readings[earlier], readings[j]) < smallest
      }
    }

    gain = gain_between(readings[from], readings[i], limit)
    most = max(most, gain)
    if gain < 0 or most > whole or most - gain >= smallest { return false }
  }

  true
}

spec fn is_one_step(from: Int, to: Int, readings: [Reading], limit: Limit, smallest: Int) -> Bool {
  to == from + 1
    or (0 <= from < to < readings.size
      and readings[from].at < readings[to].at
      and -moved_toward(limit, readings[from], readings[to]) >= smallest
      and rises_throughout(from, to, readings, limit, smallest))
}

// Both lists begin and end alike, and each step of `kept` is a step of `readings` or a refill.
pub spec fn skips_only_refills(
  kept: [Reading],
  readings: [Reading],
  limit: Limit,
  smallest: Int,
) -> Bool {
  kept.first() == readings.first()
    and kept.last() == readings.last()
    and (every reading in kept { readings.has(reading) })
    and every k in 0..kept.size - 1 {
      -moved_toward(limit, kept[k], kept[k + 1]) >= smallest or any i in 0..readings.size - 1 {
        readings[i] == kept[k] and readings[i + 1] == kept[k + 1]
      }
    }
}

// Each step of `kept` that's a refill is one rise of `readings`.
pub spec fn hides_no_falls(
  kept: [Reading],
  readings: [Reading],
  limit: Limit,
  smallest: Int,
) -> Bool {
  every k in 0..kept.size - 1 {
    gain = -moved_toward(limit, kept[k], kept[k + 1])
    if gain >= smallest >= 1 {
      is_one_rise(kept[k].at, kept[k + 1].at, gain, readings, limit, smallest)
    }
  }
}

// From one of these times to the other, no reading is more than `gain` farther from the limit than
// an earlier one, or `smallest` nearer. So if that's what was gained in all, the first reading is
// the nearest and the last is the farthest.
pub spec fn is_one_rise(
  from: Moment,
  to: Moment,
  gain: Int,
  readings: [Reading],
  limit: Limit,
  smallest: Int,
) -> Bool {
  every earlier in readings {
    every later in readings {
      if from <= earlier.at <= later.at <= to {
        -gain <= moved_toward(limit, earlier, later) < smallest
      }
    }
  }
}

// This is the same rule, by positions and not by times.
spec fn rises_throughout(
  from: Int,
  to: Int,
  readings: [Reading],
  limit: Limit,
  smallest: Int,
) -> Bool {
  0 <= from <= to < readings.size and every j in from..=to {
    every i in from..=j {
      moved_toward(limit, readings[from], readings[to])
        <= moved_toward(limit, readings[i], readings[j])
        < smallest
    }
  }
}

proof fn steps_hide_no_falls(
  kept: [Reading],
  positions: [Int],
  readings: [Reading],
  limit: Limit,
  smallest: Int,
) {
  require positions.size == kept.size
  require every k, i in positions { 0 <= i < readings.size and kept[k] == readings[i] }
  require every k in 0..kept.size - 1 {
    is_one_step(positions[k], positions[k + 1], readings, limit, smallest)
  }

  claim if are_acceptable(readings) { hides_no_falls(kept, readings, limit, smallest) }

  if not are_acceptable(readings) { return }
  acceptable_readings_are_sorted(readings)
}
