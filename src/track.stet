// Converts between times and how much a pattern has used by them. A plan asks that for each of its
// refills, so unlike the walk, this is quick and its rounding doesn't depend on earlier questions.
// It also follows a peak within its part, so it gives a forecast's own times if there are peaks.
import ./ordinary { hours }
import ./pattern { Pattern }
import ./readings { calendar_end }

// As in the walk, a tank that runs dry at closing time mustn't last until morning by a rounding
// error. This is finer, since it's a fraction of all that's used in thousands of years.
const tolerance = 1e-11

// `totals` is the use from the start of a cycle to the end of each part, and `highs` is the most
// that it comes to within each. `peak` is the most of those, which isn't the last if use is ever
// negative.
pub type Track { pattern: Pattern, totals: List<F64>, highs: List<F64>, peak: F64 }
  where totals.size == pattern.rates.size and highs.size == pattern.rates.size

pub fn Track.new(take pattern: Pattern) -> Track {
  var totals = List<F64>(), highs = List<F64>(), sum = 0.0, peak = 0.0
  for part, rate in pattern.rates {
    before = totals.last() else 0.0
    var high = -F64.infinity()
    for bend in pattern.bends(part) {
      if bend.after > 0s { high = max(high, before + bend.used(rate)) }
    }

    sum += rate
    totals.push(sum * hours(pattern.cycle.part_length))
    highs.push(high)
    peak = max(peak, high)
  }

  Track { pattern, totals, highs, peak }
}

// A place on the track, which only moves forward. It lasts from one clock change until the next,
// and begins at `position` in the cycle, once `used` has been used.
pub type Leg { from: Moment, until: Moment, position: Duration, used: F64 }

pub fn Track.leg_from(self, from: Moment, used: F64 = 0.0) -> Leg {
  claim result.from == from and (from < result.until or from >= calendar_end)

  cycle = @pattern.cycle
  Leg { from, until: cycle.steady_until(from, calendar_end), position: cycle.position(from), used }
}

fn Track.leg_after(self, leg: Leg) -> Leg {
  claim leg.until < result.until or leg.until >= calendar_end

  @leg_from(leg.until, @used_in(leg, leg.until))
}

// Returns how much has been used by a time, which mustn't be before the last one that was asked.
pub fn Track.used_by(self, at: Moment, edit leg: Leg) -> F64 {
  while leg.until < min(at, calendar_end) {
    decreases (calendar_end - leg.until).micros()

    leg = @leg_after(leg)
  }

  @used_in(leg, at)
}

// Returns when an amount has first been used, or else the end of the calendar. It mustn't be less
// than the last one that was asked.
pub fn Track.time_to_use(self, amount: F64, edit leg: Leg) -> Moment {
  while leg.until < calendar_end and @time_in(leg, amount) > leg.until {
    decreases (calendar_end - leg.until).micros()

    leg = @leg_after(leg)
  }

  min(@time_in(leg, amount), calendar_end)
}

fn Track.used_in(self, leg: Leg, at: Moment) -> F64 {
  leg.used + (@total_to(leg.position + (at - leg.from)) - @total_to(leg.position))
}

fn Track.per_cycle(self) -> F64 { @totals[@totals.size - 1] }

fn Track.total_before(self, part: Int) -> F64 {
  require 0 <= part < @totals.size

  if part == 0 { 0.0 } else { @totals[part - 1] }
}

// Returns the use in this long from the start of a cycle.
fn Track.total_to(self, position: Duration) -> F64 {
  cycle = @pattern.cycle
  whole_parts = position / cycle.part_length
  part = whole_parts.floor_mod(cycle.parts)
  within = @pattern.rates[part] * hours(position % cycle.part_length) + @pattern.lead(position)
  @per_cycle() * F64(whole_parts / cycle.parts) + @total_before(part) + within
}

// Returns when an amount would have been used if the leg never ended.
fn Track.time_in(self, leg: Leg, amount: F64) -> Moment {
  slack = (amount + @peak) * tolerance
  if amount <= 0.0 or amount - slack <= leg.used { return leg.from }

  cycle = @pattern.cycle
  goal = amount - leg.used + @total_to(leg.position)
  if @position_reaching(goal, goal - slack, leg.position) is some(position) {
    return leg.from + max(position - leg.position, 0s)
  }

  cycles = max(((goal - slack - @peak) / @per_cycle()).ceil(), 1.0)
  left = goal - cycles * @per_cycle()
  position = @position_reaching(left, min(left - slack, @peak), 0s) else return calendar_end

  // Any count that's clamped here is past the end of the calendar.
  wait = cycle.length() * cycles.to_int_clamped(0, 1 << 60) + position
  leg.from + max(wait - leg.position, 0s)
}

// Returns how far into a cycle its use reaches `goal`, on the way to the first bend after `from` at
// which it's at least `enough`.
fn Track.position_reaching(self, goal: F64, enough: F64, from: Duration) -> Duration? {
  length = @pattern.cycle.part_length
  for part in max(from / length, 0)..@highs.size {
    if @highs[part] < enough { continue }
    (before, rate, bends) = (@total_before(part), @pattern.rates[part], @pattern.bends(part))
    for i in 1..bends.size {
      (start, end) = (bends[i - 1], bends[i])
      if length * part + end.after <= from or before + end.used(rate) < enough { continue }
      (left, whole) = (goal - before - start.used(rate), end.used(rate) - start.used(rate))
      if left >= whole - (goal - enough) { return length * part + end.after }
      micros = max((end.after - start.after).micros(), 0)
      taken = (F64(micros) * left / whole).round().to_int_clamped(0, micros)
      return length * part + start.after + 1us * taken
    }
  }

  none
}
