// Finds refills that are so slow that no hour of them stands out. Readings can't always tell one
// from a drift, so its size and its share of the history decide.
import ./cycle { Cycle }
import ./ledger { gain_between, moves_in, separate }
import ./readings { Limit, Reading }
import ./refills { most_jitter }
import ./rises { Stretch, needs_joining, steady_rises, stride, time_in }
import ./swings { regular_swing }
import ./trend { longest_advance, longest_retreat }

// Long rises are refills if the history is over this many times as long as they are.
const history_ratio = 3

// Returns the stretches that have to be joined for the whole of each long rise to be refill.
pub fn long_refills(
  readings: [Reading],
  limit: Limit,
  smallest: i128,
  sway: Sway?,
) -> List<Stretch> {
  if readings.is_empty() { return [] }
  history = Stretch { from: 0, to: readings.size - 1 }
  least = most_jitter(readings.map(reading => limit.headroom(reading.level)), limit) + 1
  large = steady_rises(readings, history, limit, least)
  long = between_uses(
    large.filter(rise => time_in([rise], readings) > stride),
    readings,
    limit,
    smallest,
  )
  if time_in(long, readings) * history_ratio >= time_in([history], readings) { return [] }
  refills = long.filter(
    rise => F64(gain_between(readings[rise.from], readings[rise.to], limit))
      > (sway?.reach else 0.0)
  )

  // No refill may hide a fall that's as large as the smallest one, so a rise is cut at those.
  pieces = refills.flat_map(rise => steady_rises(readings, rise, limit, smallest))
  pieces.filter(piece => needs_joining(piece, readings, limit, smallest, :nothing))
}

// A rise of up to `reach` may be one side of a swing with this period.
pub data Sway { period: Duration, reach: F64 }

// Finds a regular swing whose rises aren't refills, because they're too quick for hourly readings
// to show, or take too much of each swing. Whole swings decide that, so the history's ends don't.
pub fn sway_in(readings: [Reading], limit: Limit, smallest: i128, cycle: Cycle) -> Sway? {
  proved require smallest >= 1

  steps = separate(readings, limit, smallest).steps
  swing = try regular_swing(steps, cycle)
  [before, to] = swing.troughs.last_items(2) else return none
  from = swing.troughs[0]
  if not (from <= before <= to) { return none }
  size = longest_retreat(steps[before..to])
  rises = steady_rises(readings, Stretch { from, to }, limit, size / 2)
  is_slow = time_in(rises, readings) * history_ratio > readings[to].at - readings[from].at

  // Jitter may make one rise a little larger than another.
  if is_slow or swing.period <= stride {
    Sway { period: swing.period, reach: 1.25 * F64(size) }
  } else {
    none
  }
}

// Returns the rises that have use before and after them, which is a fall beyond their own jitter.
fn between_uses(
  rises: [Stretch],
  readings: [Reading],
  limit: Limit,
  smallest: i128,
) -> List<Stretch> {
  require rises.all(rise => rise.from <= rise.to < readings.size)
  claim result.all(rise => rise.from <= rise.to < readings.size)

  if rises.is_empty() { return [] }
  steps = moves_in(readings, limit)
  falls = rises.map(rise => longest_advance(steps[rise.from..rise.to]))
  jitter = falls.filter(fall => fall < smallest).max() else 0
  later = rises[rises.partition_point(rise => longest_advance(steps[..rise.from]) <= jitter)..]
  later[..later.partition_point(rise => longest_advance(steps[rise.to..]) > jitter)]
}
