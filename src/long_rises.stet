// Finds refills that are so slow that no hour of them stands out. Readings can't always tell one
// from a drift, so its size and its share of the history decide.
import ./ledger { gain_between, moves_in }
import ./readings { Limit, Reading }
import ./refills { most_jitter }
import ./rises { Stretch, needs_joining, steady_rises, stride, time_in }
import ./trend { longest_advance }

// Long rises are refills if the history is over this many times as long as they are.
pub const history_ratio = 3

// Returns the stretches that have to be joined for the whole of each long rise to be refill. A rise
// has to gain more than `least_gain`.
pub fn long_refills(
  readings: [Reading],
  limit: Limit,
  smallest: i128,
  least_gain: F64,
) -> List<Stretch> {
  if readings.is_empty() { return [] }
  history = Stretch { from: 0, to: readings.size - 1 }
  least = most_jitter(readings.map(reading => limit.headroom(reading.level)), limit) + 1
  large = steady_rises(readings, history, limit, least)
  long = between_uses(
    large.filter(rise => time_in([rise], readings) > stride),
    readings,
    limit,
    smallest,
  )
  if time_in(long, readings) * history_ratio >= time_in([history], readings) { return [] }
  refills = long.filter(
    rise => F64(gain_between(readings[rise.from], readings[rise.to], limit)) > least_gain
  )

  // No refill may hide a fall that's as large as the smallest one, so a rise is cut at those.
  pieces = refills.flat_map(rise => steady_rises(readings, rise, limit, smallest))
  pieces.filter(piece => needs_joining(piece, readings, limit, smallest, :nothing))
}

// Returns the rises that have use before and after them, which is a fall beyond their own jitter.
fn between_uses(
  rises: [Stretch],
  readings: [Reading],
  limit: Limit,
  smallest: i128,
) -> List<Stretch> {
  require rises.all(rise => rise.from <= rise.to < readings.size)
  claim result.all(rise => rise.from <= rise.to < readings.size)

  if rises.is_empty() { return [] }
  steps = moves_in(readings, limit)
  falls = rises.map(rise => longest_advance(steps[rise.from..rise.to]))
  jitter = falls.filter(fall => fall < smallest).max() else 0
  later = rises[rises.partition_point(rise => longest_advance(steps[..rise.from]) <= jitter)..]
  later[..later.partition_point(rise => longest_advance(steps[rise.to..]) > jitter)]
}
