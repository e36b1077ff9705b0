// Finds refills that were read so often on the way that no one step stands out from the jitter.
import ./ledger { gain_between }
import ./readings { Amount, Limit, Reading, widest_move }
import ./refills { largest_ordinary_setback }

// These refills are looked for among readings that are at least this far apart.
const stride = 1h

// A rise that goes on for more strides than this is a drift, and not a sudden refill.
const most_strides = 3

// Maps the position at which each gradual refill begins to the one at which it ends.
pub fn gradual_refills(readings: [Reading], limit: Limit, smallest: i128) -> Map<Int, Int> {
  var ends = Map<Int, Int>(), last_end: Size = 0
  windows = refill_windows(readings, limit, smallest)
  for i, window in windows {
    // A rise that begins in the next window is left for that one, which sees where it ends.
    next = windows.get(i + 1)?.from else readings.size
    for rise in rises_in(readings, max(window.from, last_end), window.to, limit, smallest) {
      if rise.from < next and is_gradual(readings[rise.from..rise.to + 1], limit, smallest) {
        ends[rise.from] = rise.to
        last_end = rise.to
      }
    }
  }

  ends
}

// The positions of the first and last of some readings.
data Stretch { from: Size, to: Size }

// Returns where the readings that are a stride apart show refills.
fn refill_windows(readings: [Reading], limit: Limit, smallest: i128) -> List<Stretch> {
  claim result.all(window => window.to < readings.size)

  marks = strides(readings)
  sampled: List<Amount> = marks.map(mark => limit.headroom(readings[mark].level))
  bar = max(largest_ordinary_setback(sampled) + 1, smallest)
  var windows = List<Stretch>(), run = 0
  for at in 0..marks.size {
    invariant 0 <= run <= at

    if at + 1 < marks.size and sampled[at + 1] - sampled[at] >= bar {
      run += 1
      continue
    }

    // The refill may reach a little way into the strides on either side.
    if 1 <= run <= most_strides {
      windows.push(Stretch {
        from: marks[max(at - run - 1, 0)],
        to: marks[min(at + 1, marks.size - 1)],
      })
    }

    run = 0
  }

  windows
}

// Returns the positions of readings that are a stride apart, and of the last one.
fn strides(readings: [Reading]) -> List<Int> {
  claim result.all(mark => 0 <= mark < readings.size)

  var marks = List<Int>()
  for i, reading in readings {
    is_due = marks.last() is not some(last) or reading.at - readings[last].at >= stride
    if is_due or i == readings.size - 1 { marks.push(i) }
  }

  marks
}

// Returns each rise of at least the smallest refill from position `from` to `to`.
fn rises_in(
  readings: [Reading],
  from: Size,
  to: Size,
  limit: Limit,
  smallest: i128,
) -> List<Stretch> {
  require to < readings.size
  claim result.all(rise => rise.from <= rise.to < readings.size)

  var rises = List<Stretch>(), lowest = from
  for at in from..to + 1 {
    if at < lowest { continue }
    gain = gain_between(readings[lowest], readings[at], limit)
    if gain <= 0 {
      lowest = at
    } else if gain >= smallest {
      end = end_of_rise(readings, at, to, limit, smallest)
      rises.push(Stretch { from: lowest, to: end })
      lowest = end
    }
  }

  rises
}

// Follows a rise on from `start`, as far as `bound`. It's over once the level has fallen back by
// the smallest refill, or has got no further for a stride.
fn end_of_rise(
  readings: [Reading],
  start: Size,
  bound: Size,
  limit: Limit,
  smallest: i128,
) -> Size {
  require start <= bound < readings.size
  claim start <= result <= bound

  var end = start
  for at in start + 1..bound + 1 {
    gain = gain_between(readings[end], readings[at], limit)
    if gain > 0 {
      end = at
    } else if -gain >= smallest or readings[at].at - readings[end].at >= stride {
      break
    }
  }

  end
}

// Says whether some of a rise would count as negative use, if it were taken a step at a time. A
// little is let pass beside a single jump, since that's more likely jitter.
fn is_gradual(rise: [Reading], limit: Limit, smallest: i128) -> Bool {
  var missed: i128 = 0, jumps = 0
  for i in 1..rise.size {
    invariant -widest_move * i <= missed <= widest_move * i

    gain = gain_between(rise[i - 1], rise[i], limit)
    if gain >= smallest { jumps += 1 } else { missed += gain }
  }

  missed >= smallest or (missed > 0 and jumps >= 2)
}
