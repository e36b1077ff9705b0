// Walks a pattern forward to find when given amounts will have been used.
import ./cycle { Span }
import ./ledger { Step }
import ./ordinary { are_in_order, hours, micros_spanned, time_watched }
import ./pattern { Pattern }
import ./readings { Amount, calendar_end }
import ./track { Track }
import ./trend { net_use }

// An amount counts as used once less than this fraction of it is left. Otherwise a rounding error
// could move a tank that runs dry at closing time on to the next morning.
const tolerance = 1e-9

// When the limit will be reached. There's no late time if it may well never be.
pub type Times {
  pub readonly early: Moment,
  pub readonly likely: Moment,
  pub readonly late: Moment?,
}
  claim @early <= @likely
  claim if @late is some(late) { @likely <= late }

// One time is both the early and the likely one, and there's no late one.
internal fn Times.only(at: Moment) -> Times { Times { early: at, likely: at, late: none } }

internal fn Times.with_early_by(self, at: Moment) -> Times {
  Times { ..self, early: min(@early, at) }
}

internal fn Times.without_late(self) -> Times { Times { ..self, late: none } }

// How much the pattern will have used by each of those times.
pub data Milestones { early: F64, likely: F64, late: F64? }

// Returns none if the likely time is past the end of the calendar. One walk passes all three
// milestones and never turns back, which keeps the times in order however the floats round.
pub fn walk_to(milestones: Milestones, pattern: Pattern, from: Moment) -> Times? {
  proved require pattern.average_rate() > 0.0
  claim if result is some(times) { from <= times.early }

  if not pattern.peaks.is_empty() { return track_to(milestones, Track(pattern), from) }
  var walk = Walk { at: from, left: 0.0, slack: milestones.likely * tolerance }
  early = try walk.use_up(milestones.early, pattern)
  likely = try walk.use_up(milestones.likely - milestones.early, pattern)
  last = milestones.late else return Times { early, likely, late: none }
  Times { early, likely, late: walk.use_up(last - milestones.likely, pattern) }
}

// The walk goes a whole part at a time, so it would step over a peak.
fn track_to(milestones: Milestones, track: Track, from: Moment) -> Times? {
  claim if result is some(times) { from <= times.early }

  var leg = track.leg_from(from)
  early = max(from, track.time_to_use(milestones.early, edit leg))
  likely = max(early, track.time_to_use(milestones.likely, edit leg))
  if likely >= calendar_end { return none }
  last = milestones.late else return Times { early, likely, late: none }
  late = max(likely, track.time_to_use(last, edit leg))
  Times { early, likely, late: if late < calendar_end { late } else { none } }
}

// Returns when the headroom is gone if use goes on at its average pace, with no pattern, or none if
// that's past the end of the calendar.
pub fn at_average_pace(steps: [Step], headroom: Amount, from: Moment) -> Moment? {
  require headroom > 0
  proved require are_in_order(steps)
  claim if result is some(at) { from <= at }
  claim if net_use(steps) > 0 and is_within_calendar(headroom, net_use(steps), steps, from) {
    result is not none
  }

  used = steps.sum(step => step.used)
  if used <= 0 { return none }
  wait = try Int.of(headroom * time_watched(steps).micros() / used)
  if wait >= (calendar_end - from).micros() { return none }
  from + 1us * wait
}

// If `used` goes in each stretch as long as the steps, the headroom is gone by the year 9999.
pub spec fn is_within_calendar(headroom: Int, used: Int, steps: [Step], from: Moment) -> Bool {
  headroom * micros_spanned(steps) < used * (calendar_end - from).micros()
}

// `left` is the use that remains before the next milestone.
type Walk { at: Moment, left: F64, slack: F64 }

fn Walk.has_arrived(self) -> Bool { @left <= @slack }

// Goes on until `amount` more has been used, and returns that time if the calendar has it.
fn Walk.use_up(edit self, amount: F64, pattern: Pattern) -> Moment? {
  claim if result is some(at) { old @at <= at and at == @at }

  @left += amount
  while not @has_arrived() {
    decreases max((calendar_end - @at).micros(), 0)

    if @at >= calendar_end { return none }
    until = pattern.cycle.steady_until(@at, calendar_end)
    closest = @go_by_parts(min(@at + pattern.cycle.length(), until), pattern) else break
    @skip_cycles(closest - @slack, until, pattern)
  }

  @at
}

// Stops and returns none at the milestone. Otherwise it goes to `until`, and returns the least that
// was left on the way, which isn't at the end if some rates are negative.
fn Walk.go_by_parts(edit self, until: Moment, pattern: Pattern) -> F64? {
  claim old @at <= @at
  claim if result is not none { until <= @at }

  var closest = @left
  while @at < until {
    span = pattern.cycle.first_span(@at, until)
    if pattern.use_in(span) > @left {
      // This is clamped because a long span's microseconds may round up as a float.
      needed = F64(span.length.micros()) * @left / pattern.use_in(span)
      taken = 1us * needed.round().to_int_clamped(0, span.length.micros())
      @at += taken

      // What the rounding leaves over goes toward the next milestone, or that could miss its peak.
      @left -= pattern.use_in(Span { part: span.part, length: taken })
      return none
    }

    @at += span.length
    @left -= pattern.use_in(span)
    if @has_arrived() { return none }
    closest = min(closest, @left)
  }

  closest
}

// Skips the whole cycles before `until` that can't reach the milestone, given how far short of it
// the last one fell.
fn Walk.skip_cycles(edit self, shortfall: F64, until: Moment, pattern: Pattern) {
  claim old @at <= @at

  length = pattern.cycle.length()
  room = (until - @at) / length
  if room < 1 { return }
  use_per_cycle = pattern.average_rate() * hours(length)
  cycles = (shortfall / use_per_cycle - 1.0).floor().to_int_clamped(0, room)
  @at += length * cycles
  @left -= use_per_cycle * F64(cycles)
}
