// The repeating cycle that use follows, and where in it a time falls.
import zone { Zone }

// Cycles are counted from the midnight that began Monday 5 January 1970, on the local clock.
const first_monday = Moment.epoch() + 96h

// A cycle of equal parts. It follows a time zone's clock, as people's habits do, so a part is
// skipped or repeated when that clock changes.
pub type Cycle {
  pub readonly parts: Int,
  pub readonly part_length: Duration,
  time_zone: Zone,
  offset: Duration,
} where parts >= 1 and part_length > 0s

// The first part begins `offset` after midnight. So three shifts that begin at 06:00 are
// `Cycle(3, 8h, offset: 6h)`.
pub fn Cycle.new(
  parts: Int,
  part_length: Duration,
  take time_zone: Zone = Zone.new_utc(),
  offset: Duration = 0s,
) -> Cycle {
  require parts >= 1, part_length > 0s
  require part_length * parts / parts == part_length  // The whole cycle has to fit in a Duration.

  Cycle { parts, part_length, time_zone, offset }
}

// The 24 hours of a day, from midnight.
pub fn Cycle.daily(take time_zone: Zone = Zone.new_utc()) -> Cycle { Cycle(24, 1h, time_zone) }

// The 168 hours of a week, from the midnight that begins Monday.
pub fn Cycle.weekly(take time_zone: Zone = Zone.new_utc()) -> Cycle { Cycle(168, 1h, time_zone) }

pub fn Cycle.length(self) -> Duration {
  // `Cycle.new` refuses a cycle that's longer than a Duration can be.
  claim result.micros() == min(@part_length.micros() * @parts, 1 << 60)

  @part_length * @parts
}

// Returns the part that a time falls in, counting from 0.
pub fn Cycle.part_at(self, at: Moment) -> Int {
  claim 0 <= result < @parts

  @position(at) / @part_length
}

internal fn Cycle.position(self, at: Moment) -> Duration {
  claim 0s <= result < @length()

  local = at - first_monday + @ahead_at(at)
  1us * (local.micros() - @offset.micros()).floor_mod(@length().micros())
}

// Returns how far the clock is ahead of UTC.
internal fn Cycle.ahead_at(self, at: Moment) -> Duration { 1s * @time_zone.offset_at(at).seconds }

internal fn Cycle.last_change_by(self, at: Moment) -> Moment? {
  @time_zone.previous_change(at + 1us)
}

// Time that's spent in one part.
internal data Span { part: Int, length: Duration }

// Returns the first clock change after `from`, or `to` if that comes sooner.
internal fn Cycle.steady_until(self, from: Moment, to: Moment) -> Moment {
  claim if from < to { from < result <= to }

  min(@time_zone.next_change(from) else to, to)
}

// Returns the rest of the part that `from` is in, cut off at `to`. The clock mustn't change between
// those two.
internal fn Cycle.first_span(self, from: Moment, to: Moment) -> Span {
  require from < to
  claim 0s < result.length <= to - from
  claim 0 <= result.part < @parts

  position = @position(from)
  elapsed = 1us * position.micros().floor_mod(@part_length.micros())
  Span { part: position / @part_length, length: min(@part_length - elapsed, to - from) }
}

// Divides a stretch of time among the parts. Whole cycles are counted together, so a long gap
// between readings costs no more than a short one. A part may be listed more than once.
internal fn Cycle.spans(self, from: Moment, to: Moment) -> List<Span> {
  claim result.all(span => 0 <= span.part < @parts)

  var spans = List<Span>(), at = from
  while at < to {
    until = @steady_until(at, to)
    cycles = (until - at) / @length()
    if cycles >= 1 {
      for part in 0..@parts { spans.push(Span { part, length: @part_length * cycles }) }
      at += @length() * cycles
    } else {
      span = @first_span(at, until)
      spans.push(span)
      at += span.length
    }
  }

  spans
}
