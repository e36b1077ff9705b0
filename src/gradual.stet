// Finds refills that were read so often on the way that no one step stands out from the jitter.
import ./cycle { Cycle }
import ./ledger { gain_between, separate }
import ./long_rises { long_refills, sway_in }
import ./readings { Amount, Limit, Reading, calendar_end, calendar_start, widest_move }
import ./refills { smallest_refill }
import ./rises { Stretch, rises_within, stride }
import ./trend { largest_swing }

// Jitter may reach this many times as far as the level swings in the usual stride.
const swing_reach = 4

// What hourly readings make of a swing depends on where they fall in it, unless it's slower than
// this.
const quick_swing = 8h

// `ends` maps the position at which each gradual refill begins to the one at which it ends.
pub data Refills { smallest: i128, ends: Map<Int, Int> }

// Where to look for a refill that hourly readings show, and how much they say that it gained.
data Window { from: Size, to: Size, gain: Amount }

// Finds each gradual rise that gains the caller's smallest refill within a stride.
pub fn refills_of_size(readings: [Reading], limit: Limit, smallest: i128) -> Refills {
  claim result.smallest == smallest

  var ends = Map<Int, Int>()
  if readings.is_empty() { return Refills { smallest, ends } }
  history = Stretch { from: 0, to: readings.size - 1 }
  for rise in rises_within(readings, history, limit, smallest, stride) {
    // A rise whose steps are each a refill or a fall is right as it stands.
    for i in rise.from..rise.to {
      if 0 < gain_between(readings[i], readings[i + 1], limit) < smallest {
        ends[rise.from] = rise.to
        break
      }
    }
  }

  Refills { smallest, ends }
}

// Decides the smallest refill, and finds the gradual ones that hourly readings would show, and the
// long rises.
pub fn find_refills(readings: [Reading], limit: Limit, cycle: Cycle = Cycle.daily()) -> Refills {
  claim 1 <= result.smallest <= smallest_refill(readings, limit)

  hourly = Hourly(readings, limit)
  var windows = hourly.windows(readings, limit), smallest = smallest_refill(readings, limit)
  sway = sway_in(readings, limit, smallest, cycle)
  if sway is some(found) and found.period <= quick_swing {
    windows.retain(window => F64(window.gain) > found.reach)
  }

  // A pump's steps can pass for jitter, and make its own refill seem too small. But real jitter
  // goes both ways within a stride.
  if windows.any(window => window.gain < smallest)
      and hourly.usual_swing(readings, limit) is some(swing) {
    for window in windows {
      if window.gain > swing_reach * swing { smallest = min(smallest, window.gain) }
    }
  }

  windows.retain(window => window.gain >= smallest)
  ends = gradual_refills(readings, windows, limit, smallest, hourly.smallest)
  Refills { smallest, ends: merged(ends, long_refills(readings, limit, smallest, sway)) }
}

// Refills that overlap become one.
fn merged(ends: Map<Int, Int>, others: [Stretch]) -> Map<Int, Int> {
  all = ends.map((from, to) => (from, to)) + others.map(other => (Int(other.from), Int(other.to)))
  var joined = Map<Int, Int>(), start = 0, end = 0
  for (from, to) in all.sorted() {
    if from >= end { start = from }
    end = max(end, to)
    joined[start] = end
  }

  joined
}

// The positions of readings that are a stride apart and of the last one, and the smallest refill
// among those.
data Hourly { marks: List<Size>, smallest: i128 }

fn Hourly.new(readings: [Reading], limit: Limit) -> Hourly {
  claim result.marks.is_sorted() and result.marks.all(mark => mark < readings.size)

  var marks = List<Size>()
  for i, reading in readings {
    wait = if i == readings.size - 1 { 1us } else { stride }
    if marks.last() is not some(last) or reading.at - readings[last].at >= wait { marks.push(i) }
  }

  Hourly { marks, smallest: smallest_refill(marks.map(mark => readings[mark]), limit) }
}

// Returns a window around each run of strides that are refills.
fn Hourly.windows(self, readings: [Reading], limit: Limit) -> List<Window> {
  require @marks.all(mark => mark < readings.size)
  claim result.all(window => window.to < readings.size)

  var windows = List<Window>(), first = 0
  for at, mark in @marks {
    next = @marks.get(at + 1) else mark
    if next > mark and gain_between(readings[mark], readings[next], limit) >= @smallest { continue }

    // The refill may reach a little way into the strides on either side.
    if first < at {
      gain = gain_between(readings[@marks[first]], readings[mark], limit)
      windows.push(Window { from: @marks[max(first - 1, 0)], to: next, gain })
    }

    first = at + 1
  }

  windows
}

// Returns how far the level goes both ways in the median stride, if half of them were read on the
// way.
fn Hourly.usual_swing(self, readings: [Reading], limit: Limit) -> i128? {
  require @marks.is_sorted(), @marks.all(mark => mark < readings.size)
  claim if result is some(swing) { 0 <= swing <= widest_move * readings.size }

  steps = separate(readings, limit, widest_move + 1).steps
  var swings = List<i128>()
  for i in 1..@marks.size {
    within = steps[@marks[i - 1]..@marks[i]]
    if within.count(step => step.from < step.to) >= 2 { swings.push(largest_swing(within)) }
  }

  if 2 * swings.size < @marks.size - 1 { return none }
  swings.sorted().get(swings.size / 2)
}

fn gradual_refills(
  readings: [Reading],
  windows: [Window],
  limit: Limit,
  smallest: i128,
  smallest_hourly: i128,
) -> Map<Int, Int> {
  require windows.all(window => window.to < readings.size)

  var ends = Map<Int, Int>(), last_end: Size = 0
  for i, window in windows {
    // A rise that begins in the next window is left for that one, which sees where it ends.
    next = windows.get(i + 1)?.from else readings.size
    stretch = Stretch { from: max(window.from, last_end), to: window.to }
    for rise in rises_within(readings, stretch, limit, smallest, calendar_end - calendar_start) {
      along = readings[rise.from..rise.to + 1]
      if rise.from < next and is_gradual(along, limit, smallest, min(smallest, smallest_hourly)) {
        ends[rise.from] = rise.to
        last_end = rise.to
      }
    }
  }

  ends
}

// Says whether some of a rise would count as negative use, if it were taken a step at a time. Less
// than `too_much` is let pass beside a single jump, since that's more likely jitter.
fn is_gradual(rise: [Reading], limit: Limit, smallest: i128, too_much: i128) -> Bool {
  var missed: i128 = 0, jumps = 0
  for i in 1..rise.size {
    gain = gain_between(rise[i - 1], rise[i], limit)
    if gain >= smallest { jumps += 1 } else { missed += gain }
  }

  missed >= too_much or (missed > 0 and jumps >= 2)
}
