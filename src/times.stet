// Turns amounts of use into a forecast's early, likely and late times.
import ./ledger { Step }
import ./ordinary { are_in_order, micros_spanned, time_watched }
import ./pattern { Pattern }
import ./readings { Amount, calendar_end }
import ./track { Track }
import ./trend { net_use }
import ./walk { Walk }

// When the limit will be reached. There's no late time if it may well never be.
pub type Times {
  pub readonly early: Moment,
  pub readonly likely: Moment,
  pub readonly late: Moment?,
}
  claim @early <= @likely
  claim if @late is some(late) { @likely <= late }

// One time is both the early and the likely one, and there's no late one.
internal fn Times.only(at: Moment) -> Times { Times { early: at, likely: at, late: none } }

internal fn Times.with_early_by(self, at: Moment) -> Times {
  Times { ..self, early: min(@early, at) }
}

internal fn Times.without_late(self) -> Times { Times { ..self, late: none } }

// How much the pattern will have used by each of those times.
pub data Milestones { early: F64, likely: F64, late: F64? }

// Returns when the pattern reaches the milestones, or none if the likely time is past the end of
// the calendar. A walk serves unless there are peaks, which it would step over, since it goes a
// whole part at a time. A track can follow any pattern, but the two round differently, so using it
// for all of them would move the times.
pub fn times_reaching(milestones: Milestones, pattern: Pattern, from: Moment) -> Times? {
  proved require pattern.average_rate() > 0.0
  claim if result is some(times) { from <= times.early }

  if pattern.peaks.is_empty() {
    walk_to(milestones, pattern, from)
  } else {
    track_to(milestones, Track(pattern), from)
  }
}

// One walk passes all three milestones and never turns back, which keeps the times in order however
// the floats round.
pub fn walk_to(milestones: Milestones, pattern: Pattern, from: Moment) -> Times? {
  proved require pattern.average_rate() > 0.0
  claim if result is some(times) { from <= times.early }

  var walk = Walk(from, milestones.likely)
  early = try walk.use_up(milestones.early, pattern)
  likely = try walk.use_up(milestones.likely - milestones.early, pattern)
  last = milestones.late else return Times { early, likely, late: none }
  Times { early, likely, late: walk.use_up(last - milestones.likely, pattern) }
}

// A track answers each question afresh, so the times have to be kept in order here.
fn track_to(milestones: Milestones, track: Track, from: Moment) -> Times? {
  claim if result is some(times) { from <= times.early }

  var leg = track.leg_from(from)
  early = max(from, track.time_to_use(milestones.early, edit leg))
  likely = max(early, track.time_to_use(milestones.likely, edit leg))
  if likely >= calendar_end { return none }
  last = milestones.late else return Times { early, likely, late: none }
  late = max(likely, track.time_to_use(last, edit leg))
  Times { early, likely, late: if late < calendar_end { late } else { none } }
}

// Returns when the headroom is gone if use goes on at its average pace, with no pattern, or none if
// that's past the end of the calendar.
pub fn at_average_pace(steps: [Step], headroom: Amount, from: Moment) -> Moment? {
  require headroom > 0
  proved require are_in_order(steps)
  claim if result is some(at) { from <= at }
  claim if net_use(steps) > 0 and is_within_calendar(headroom, net_use(steps), steps, from) {
    result is not none
  }

  used = steps.sum(step => step.used)
  if used <= 0 { return none }
  wait = try Int.of(headroom * time_watched(steps).micros() / used)
  if wait >= (calendar_end - from).micros() { return none }
  from + 1us * wait
}

// If `used` goes in each stretch as long as the steps, the headroom is gone by the year 9999.
pub spec fn is_within_calendar(headroom: Int, used: Int, steps: [Step], from: Moment) -> Bool {
  headroom * micros_spanned(steps) < used * (calendar_end - from).micros()
}
