// Works out the outlook that a habit of use gives, and lets one outlook allow for another.
import ./ledger { Step }
import ./ordinary { are_in_order, average_pace }
import ./pattern { Habit, Pattern }
import ./readings { Amount, calendar_end }
import ./scatter { measure_approach }
import ./scenario { Scenarios }
import ./surge { surge_rate }
import ./times { Times, at_average_pace, is_within_calendar, times_reaching }
import ./trend { is_at_farthest, net_use, outruns_every_retreat, outruns_retreats }

pub type Outlook =
  | approaching(Times)
  | reached           // The last believed reading, or a dropout since, is at or past the limit.
  | not_approaching   // Apart from refills and jitter, the level is steady or moving away.
  | too_distant       // It would likely take until after the year 9999.
  | too_few_readings  // There weren't two steps of ordinary use to compare.

// An outlook, and the scenarios that its times come from. A plan begins with those times and
// follows the scenarios on past its refills, so it would lose any allowance that only the times
// had. To keep the two in step, only this module sets them, and it always sets both.
pub type Projection {
  pub readonly outlook: Outlook,
  pub readonly scenarios: Scenarios = Scenarios {},
}

pub fn Projection.times(self) -> Times? {
  if @outlook is :approaching(times) { times } else { none }
}

// Says what will happen from `at` on, if use keeps to the habit that was learned from the steps.
pub fn project(steps: [Step], habit: Habit?, at: Moment, headroom: Amount) -> Projection {
  require habit is none or steps.size >= 2
  proved require are_in_order(steps)
  claim (result.outlook is :reached) == (headroom <= 0)
  claim (result.outlook is :too_few_readings) == (headroom > 0 and habit is none)
  claim if result.outlook is :approaching(times) { at <= times.early and not is_at_farthest(steps) }

  claim if headroom > 0 and habit is not none and outruns_every_retreat(steps) {
    result.outlook is :approaching(_)
      or (result.outlook is :too_distant
        and not is_within_calendar(headroom, net_use(steps), steps, at))
  }

  if headroom <= 0 { return Projection { outlook: :reached } }
  learned = habit else return Projection { outlook: :too_few_readings }
  var projection = by_pattern(steps, learned, at, headroom)

  // The rates can miss an approach that the totals show, if refills hide much of the cycle.
  if projection.times() is none and outruns_retreats(steps) {
    projection = match at_average_pace(steps, headroom, at) {
      some(end) => at_steady_rate(average_pace(steps), end, learned.pattern)
      none => Projection { outlook: :too_distant }
    }
  }

  if surge_rate(steps, learned.pattern.cycle) is some(rate) {
    projection.allow_for_surge(rate, learned.pattern, at, headroom)
  }

  projection
}

fn by_pattern(steps: [Step], habit: Habit, at: Moment, headroom: Amount) -> Projection {
  require steps.size >= 2

  scatter = measure_approach(steps, habit) else return Projection { outlook: :not_approaching }
  match times_reaching(scatter.milestones(F64(headroom)), habit.pattern, at) {
    some(times) => Projection {
      outlook: :approaching(times),
      scenarios: Scenarios.around(habit.pattern, scatter),
    }
    none => Projection { outlook: :too_distant }
  }
}

// Use goes on at one rate, and reaches the limit at `end`.
fn at_steady_rate(rate: F64, end: Moment, pattern: Pattern) -> Projection {
  Projection { outlook: :approaching(Times.only(end)), scenarios: Scenarios.steady(pattern, rate) }
}

// Allows for a surge to go on at this rate until the headroom is used up.
fn Projection.allow_for_surge(
  edit self,
  rate: F64,
  pattern: Pattern,
  at: Moment,
  headroom: Amount,
) {
  proved require rate > 0.0
  proved require if @times() is some(times) { at <= times.early }
  claim if @times() is some(times) { at <= times.early } else { @outlook == old @outlook }

  // A surge never takes a date away, or lets anyone order later.
  claim if (old self).times() is some(before) {
    @times() is some(after)
      and after.early <= before.early
      and after.likely == before.likely
      and after.late == before.late
  }

  // Any wait that's clamped here is past the end of the calendar.
  end = at + 1us * (F64(headroom) / rate * F64(1h.micros())).round().to_int_clamped(0, 1 << 60)
  if end < calendar_end or @times() is not none { @allow_for(at_steady_rate(rate, end, pattern)) }
}

// Allows for use to go the other way instead, which may bring the early time forward. If only the
// other has a date, it gives the likely time too. It may never come about, so there's no late one.
pub fn Projection.allow_for(edit self, other: Projection) {
  claim if other.times() is some(theirs) {
    @times() is some(times)
      and times.early == min((old self).times()?.early else theirs.early, theirs.early)
  } else {
    @outlook == old @outlook
  }

  theirs = other.times() else return
  if @times() is some(ours) {
    @outlook = :approaching(ours.with_early_by(theirs.early))
    @scenarios.heavy.extend(other.scenarios.heavy)
  } else {
    @outlook = :approaching(theirs.without_late())
    @scenarios = Scenarios { ..other.scenarios, light: none }
  }
}

pub spec fn Projection.is_dated_from(self, at: Moment) -> Bool {
  @outlook is :approaching(times) and at <= times.early
}
