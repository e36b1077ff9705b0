// Finds rises, which are runs of readings that take the level away from its limit. A rise is over
// once the level has fallen back by a given size, or has got no further for a stride.
import ./ledger { gain_between }
import ./readings { Limit, Reading }

// This is also the time between the readings that are called hourly.
pub const stride = 1h

// The positions of the first and last of some readings.
pub data Stretch { from: Size, to: Size }

// Returns the whole of each rise in a stretch that gains `size` in at most `time`. It may stall in
// that time, and is only followed outward from there.
pub fn rises_within(
  readings: [Reading],
  stretch: Stretch,
  limit: Limit,
  size: i128,
  time: Duration,
) -> List<Stretch> {
  require stretch.to < readings.size
  claim result.all(rise => rise.from <= rise.to < readings.size)

  // `lows` has the readings in that time that are nearer the limit than all of the later ones.
  var rises = List<Stretch>(), lows = Deque<Size>(), last_end = stretch.from
  for at in stretch.from..stretch.to + 1 {
    invariant lows.all(low => last_end <= low < at)

    if at < last_end { continue }
    reading = readings[at]
    while lows.last() is some(low) and gain_between(readings[low], reading, limit) <= 0 {
      _ = lows.pop_back()
    }

    while lows.first() is some(low) and reading.at - readings[low].at > time {
      _ = lows.pop_front()
    }

    if lows.first() is some(low) and gain_between(readings[low], reading, limit) >= size {
      from = follow_rise(readings, low, last_end, limit, size).farthest
      last_end = follow_rise(readings, at, stretch.to, limit, size).farthest
      rises.push(Stretch { from, to: last_end })
      lows.clear()
    }

    if at >= last_end { lows.push_back(at) }
  }

  rises
}

// Returns each rise in a stretch that gains `size` without ever stalling, however long it takes.
pub fn steady_rises(
  readings: [Reading],
  stretch: Stretch,
  limit: Limit,
  size: i128,
) -> List<Stretch> {
  require stretch.to < readings.size
  claim result.all(rise => rise.from <= rise.to < readings.size)

  var rises = List<Stretch>(), start = stretch.from
  while start < stretch.to {
    followed = follow_rise(readings, start, stretch.to, limit, size)
    (from, to) = (nearest_limit(readings, start, followed.farthest, limit), followed.farthest)
    if gain_between(readings[from], readings[to], limit) >= size {
      rises.push(Stretch { from, to })
    }

    start = max(nearest_limit(readings, to, followed.last_seen, limit), start + 1)
  }

  rises
}

// The positions at which a rise got farthest, and at which it was seen to be over.
data Followed { farthest: Size, last_seen: Size }

// Follows a rise forward or back from `start`, as far as `bound`.
fn follow_rise(
  readings: [Reading],
  start: Size,
  bound: Size,
  limit: Limit,
  size: i128,
) -> Followed {
  require start < readings.size, bound < readings.size
  claim start <= result.farthest <= result.last_seen <= bound
    or bound <= result.last_seen <= result.farthest <= start

  direction = if bound < start { -1 } else { 1 }
  var farthest = start
  for distance in 1..=(bound - start).abs() {
    at = start + direction * distance
    gain = direction * gain_between(readings[farthest], readings[at], limit)
    if gain > 0 {
      farthest = at
    } else if -gain >= size or (readings[at].at - readings[farthest].at).abs() >= stride {
      return Followed { farthest, last_seen: at }
    }
  }

  Followed { farthest, last_seen: bound }
}

// Returns the last position from `from` to `to` at which the level is nearest its limit.
fn nearest_limit(readings: [Reading], from: Size, to: Size, limit: Limit) -> Size {
  require from <= to < readings.size
  claim from <= result <= to

  var nearest = from
  for at in from + 1..to + 1 {
    if gain_between(readings[nearest], readings[at], limit) <= 0 { nearest = at }
  }

  nearest
}

// What may be left as use within a rise, if its steps are taken one at a time.
pub type Leeway =
  | nothing             // The whole of a long rise is refill.
  | falls               // With the caller's size, a fall is use, but no gain is negative use.
  | jitter_under(i128)  // Beside a single jump, a net gain of less than this is more likely jitter.

// Says whether a rise has to be made one step, because its own steps would leave too much as use.
pub fn needs_joining(
  rise: Stretch,
  readings: [Reading],
  limit: Limit,
  smallest: i128,
  leeway: Leeway,
) -> Bool {
  require rise.from <= rise.to < readings.size

  // A jump is a step that's a refill by itself, and `missed` is the net gain of the others.
  along = readings[rise.from..rise.to + 1]
  var jumps = 0, missed: i128 = 0
  for i in 1..along.size {
    gain = gain_between(along[i - 1], along[i], limit)
    if gain >= smallest {
      jumps += 1
      continue
    }

    missed += gain
    if leeway is :nothing and along[i - 1] != along[i] { return true }
    if leeway is :falls and gain > 0 { return true }
  }

  leeway is :jitter_under(too_much) and (missed >= too_much or (missed > 0 and jumps >= 2))
}

pub fn time_in(stretches: [Stretch], readings: [Reading]) -> Duration {
  require stretches.all(stretch => stretch.from <= stretch.to < readings.size)

  var time = 0s
  for stretch in stretches { time += readings[stretch.to].at - readings[stretch.from].at }

  time
}
