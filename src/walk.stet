// Walks a pattern forward a part at a time, to find when amounts will have been used. That gives a
// forecast's times if its pattern has no peaks. Other patterns, and all plans, go by track.stet.
import ./cycle { Span }
import ./ordinary { hours }
import ./pattern { Pattern }
import ./readings { calendar_end }

// An amount counts as used once less than this fraction of it is left. Otherwise a rounding error
// could move a tank that runs dry at closing time on to the next morning.
const tolerance = 1e-9

// `left` is the use that remains before the next milestone.
pub type Walk { pub readonly at: Moment, left: F64, slack: F64 }

// `amount` is about how much will be used, which says how much rounding to allow for.
pub fn Walk.new(from: Moment, amount: F64) -> Walk {
  Walk { at: from, left: 0.0, slack: amount * tolerance }
}

fn Walk.has_arrived(self) -> Bool { @left <= @slack }

// Goes on until `amount` more has been used, and returns that time if the calendar has it.
pub fn Walk.use_up(edit self, amount: F64, pattern: Pattern) -> Moment? {
  claim if result is some(at) { old @at <= at and at == @at }

  @left += amount
  while not @has_arrived() {
    decreases max((calendar_end - @at).micros(), 0)

    if @at >= calendar_end { return none }
    until = pattern.cycle.steady_until(@at, calendar_end)
    closest = @go_by_parts(min(@at + pattern.cycle.length(), until), pattern) else break
    @skip_cycles(closest - @slack, until, pattern)
  }

  @at
}

// Stops and returns none at the milestone. Otherwise it goes to `until`, and returns the least that
// was left on the way, which isn't at the end if some rates are negative.
fn Walk.go_by_parts(edit self, until: Moment, pattern: Pattern) -> F64? {
  claim old @at <= @at
  claim if result is not none { until <= @at }

  var closest = @left
  while @at < until {
    span = pattern.cycle.first_span(@at, until)
    if pattern.use_in(span) > @left {
      // This is clamped because a long span's microseconds may round up as a float.
      needed = F64(span.length.micros()) * @left / pattern.use_in(span)
      taken = 1us * needed.round().to_int_clamped(0, span.length.micros())
      @at += taken

      // What the rounding leaves over goes toward the next milestone, or that could miss its peak.
      @left -= pattern.use_in(Span { part: span.part, length: taken })
      return none
    }

    @at += span.length
    @left -= pattern.use_in(span)
    if @has_arrived() { return none }
    closest = min(closest, @left)
  }

  closest
}

// Skips the whole cycles before `until` that can't reach the milestone, given how far short of it
// the last one fell.
fn Walk.skip_cycles(edit self, shortfall: F64, until: Moment, pattern: Pattern) {
  claim old @at <= @at

  length = pattern.cycle.length()
  room = (until - @at) / length
  if room < 1 { return }
  use_per_cycle = pattern.average_rate() * hours(length)
  cycles = (shortfall / use_per_cycle - 1.0).floor().to_int_clamped(0, room)
  @at += length * cycles
  @left -= use_per_cycle * F64(cycles)
}
