// Finds refills that were read so often on the way that no one step stands out from the jitter.
import ./cycle { Cycle }
import ./ledger { gain_between, moves_in, separate }
import ./long_rises { history_ratio, long_refills }
import ./readings { Amount, Limit, Reading, calendar_end, calendar_start, widest_move }
import ./refills { smallest_refill }
import ./rises { Leeway, Stretch, needs_joining, rises_within, steady_rises, stride, time_in }
import ./swings { regular_swing }
import ./trend { largest_swing, longest_retreat }

// Jitter may reach this many times as far as the level swings in the usual stride.
const swing_reach = 4

// What hourly readings make of a swing depends on where they fall in it, unless it's slower than
// this.
const quick_swing = 8h

// Jitter may make one of a swing's rises this many times as large as another.
const swing_margin = 1.25

// `rises` are the refills that have to be joined into one step. They're in order, and don't
// overlap.
pub data Refills { smallest: i128, rises: List<Stretch> }

// Where to look for a refill that hourly readings show, and how much they say that it gained.
data Window { from: Size, to: Size, gain: Amount }

// Finds each gradual rise that gains the caller's smallest refill within a stride.
pub fn refills_of_size(readings: [Reading], limit: Limit, smallest: i128) -> Refills {
  claim result.smallest == smallest

  if readings.is_empty() { return Refills { smallest, rises: [] } }
  history = Stretch { from: 0, to: readings.size - 1 }
  rises = rises_within(readings, history, limit, smallest, stride)
  Refills {
    smallest,
    rises: rises.filter(rise => needs_joining(rise, readings, limit, smallest, :falls)),
  }
}

// Decides the smallest refill, and finds the gradual ones that hourly readings would show, and the
// long rises.
pub fn find_refills(readings: [Reading], limit: Limit, cycle: Cycle) -> Refills {
  claim 1 <= result.smallest <= smallest_refill(readings, limit)

  hourly = Hourly(readings, limit)
  var windows = hourly.windows(readings, limit), smallest = smallest_refill(readings, limit)
  least = least_gains(readings, limit, smallest, cycle)
  windows.retain(window => F64(window.gain) > least.gradual)

  // A pump's steps can pass for jitter, and make its own refill seem too small. But real jitter
  // goes both ways within a stride.
  if windows.any(window => window.gain < smallest)
      and hourly.usual_swing(readings, limit) is some(swing) {
    for window in windows {
      if window.gain > swing_reach * swing { smallest = min(smallest, window.gain) }
    }
  }

  windows.retain(window => window.gain >= smallest)
  gradual = gradual_refills(readings, windows, limit, smallest, hourly.smallest)
  Refills { smallest, rises: merged(gradual + long_refills(readings, limit, smallest, least.long)) }
}

// A gradual refill and a long rise have to gain more than these, or they may be one side of a
// swing.
data LeastGains { gradual: F64 = 0.0, long: F64 = 0.0 }

// A regular swing's rises aren't refills if they're too quick for hourly readings to show, or take
// too much of each swing. Whole swings decide that, so the history's ends don't.
fn least_gains(readings: [Reading], limit: Limit, smallest: i128, cycle: Cycle) -> LeastGains {
  proved require smallest >= 1

  steps = separate(readings, limit, smallest).steps
  swing = regular_swing(steps, cycle) else return LeastGains {}
  [before, to] = swing.troughs.last_items(2) else return LeastGains {}
  from = swing.troughs[0]
  if not (from <= before <= to) { return LeastGains {} }
  size = longest_retreat(steps[before..to])
  rises = steady_rises(readings, Stretch { from, to }, limit, size / 2)
  is_slow = time_in(rises, readings) * history_ratio > readings[to].at - readings[from].at
  if not (is_slow or swing.period <= stride) { return LeastGains {} }

  reach = swing_margin * F64(size)
  LeastGains { gradual: if swing.period <= quick_swing { reach } else { 0.0 }, long: reach }
}

// Puts rises in order, and makes one of those that overlap.
fn merged(rises: [Stretch]) -> List<Stretch> {
  var apart = List<Stretch>()
  for rise in rises.sorted_by(other => other.from) {
    if edit apart.last() is some(last) and rise.from < last.to {
      last.to = max(last.to, rise.to)
    } else {
      apart.push(rise)
    }
  }

  apart
}

// The positions of readings that are a stride apart and of the last one, and the smallest refill
// among those.
data Hourly { marks: List<Size>, smallest: i128 }

fn Hourly.new(readings: [Reading], limit: Limit) -> Hourly {
  claim result.marks.is_sorted() and result.marks.all(mark => mark < readings.size)

  var marks = List<Size>()
  for i, reading in readings {
    wait = if i == readings.size - 1 { 1us } else { stride }
    if marks.last() is not some(last) or reading.at - readings[last].at >= wait { marks.push(i) }
  }

  Hourly { marks, smallest: smallest_refill(marks.map(mark => readings[mark]), limit) }
}

// Returns a window around each run of strides that are refills.
fn Hourly.windows(self, readings: [Reading], limit: Limit) -> List<Window> {
  require @marks.all(mark => mark < readings.size)
  claim result.all(window => window.to < readings.size)

  var windows = List<Window>(), first = 0
  for at, mark in @marks {
    next = @marks.get(at + 1) else mark
    if next > mark and gain_between(readings[mark], readings[next], limit) >= @smallest { continue }

    // The refill may reach a little way into the strides on either side.
    if first < at {
      gain = gain_between(readings[@marks[first]], readings[mark], limit)
      windows.push(Window { from: @marks[max(first - 1, 0)], to: next, gain })
    }

    first = at + 1
  }

  windows
}

// Returns how far the level goes both ways in the median stride, if half of them were read on the
// way.
fn Hourly.usual_swing(self, readings: [Reading], limit: Limit) -> i128? {
  require @marks.is_sorted(), @marks.all(mark => mark < readings.size)
  claim if result is some(swing) { 0 <= swing <= widest_move * readings.size }

  steps = moves_in(readings, limit)
  var swings = List<i128>()
  for i in 1..@marks.size {
    within = steps[@marks[i - 1]..@marks[i]]
    if within.count(step => step.from < step.to) >= 2 { swings.push(largest_swing(within)) }
  }

  if 2 * swings.size < @marks.size - 1 { return none }
  swings.sorted().get(swings.size / 2)
}

fn gradual_refills(
  readings: [Reading],
  windows: [Window],
  limit: Limit,
  smallest: i128,
  smallest_hourly: i128,
) -> List<Stretch> {
  require windows.all(window => window.to < readings.size)

  leeway = Leeway.jitter_under(min(smallest, smallest_hourly))
  var found = List<Stretch>()
  for i, window in windows {
    // A rise that begins in the next window is left for that one, which sees where it ends.
    next = windows.get(i + 1)?.from else readings.size
    stretch = Stretch { from: max(window.from, found.last()?.to else 0), to: window.to }
    for rise in rises_within(readings, stretch, limit, smallest, calendar_end - calendar_start) {
      if rise.from < next and needs_joining(rise, readings, limit, smallest, leeway) {
        found.push(rise)
      }
    }
  }

  found
}
