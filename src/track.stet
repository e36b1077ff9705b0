// Converts between times and how much a pattern has used by them. A plan asks that for each of its
// refills, so unlike the walk, this is quick and its rounding doesn't depend on earlier questions.
import ./pattern { Pattern, hours }
import ./readings { calendar_end }

// As in the walk, a tank that runs dry at closing time mustn't last until morning by a rounding
// error. This is finer, since it's a fraction of all that's used in thousands of years.
const tolerance = 1e-11

// `totals` is the use from the start of a cycle to the end of each part. `peak` is the most of
// those, which isn't the last if some rates are negative.
pub type Track { pattern: Pattern, totals: List<F64>, peak: F64 }
  where totals.size == pattern.rates.size

pub fn Track.new(take pattern: Pattern) -> Track {
  var totals = List<F64>(), sum = 0.0, peak = 0.0
  for rate in pattern.rates {
    sum += rate
    total = sum * hours(pattern.cycle.part_length)
    totals.push(total)
    peak = max(peak, total)
  }

  Track { pattern, totals, peak }
}

// A place on the track, which only moves forward. It lasts from one clock change until the next,
// and begins at `position` in the cycle, once `used` has been used.
pub type Leg { from: Moment, until: Moment, position: Duration, used: F64 }

pub fn Track.leg_from(self, from: Moment, used: F64 = 0.0) -> Leg {
  claim result.from == from and (from < result.until or from >= calendar_end)

  cycle = @pattern.cycle
  Leg { from, until: cycle.steady_until(from, calendar_end), position: cycle.position(from), used }
}

fn Track.leg_after(self, leg: Leg) -> Leg {
  claim leg.until < result.until or leg.until >= calendar_end

  @leg_from(leg.until, @used_in(leg, leg.until))
}

// Returns how much has been used by a time, which mustn't be before the last one that was asked.
pub fn Track.used_by(self, at: Moment, edit leg: Leg) -> F64 {
  while leg.until < min(at, calendar_end) {
    decreases (calendar_end - leg.until).micros()

    leg = @leg_after(leg)
  }

  @used_in(leg, at)
}

// Returns when an amount has first been used, or else the end of the calendar. It mustn't be less
// than the last one that was asked.
pub fn Track.time_to_use(self, amount: F64, edit leg: Leg) -> Moment {
  while leg.until < calendar_end and @time_in(leg, amount) > leg.until {
    decreases (calendar_end - leg.until).micros()

    leg = @leg_after(leg)
  }

  min(@time_in(leg, amount), calendar_end)
}

fn Track.used_in(self, leg: Leg, at: Moment) -> F64 {
  leg.used + (@total_to(leg.position + (at - leg.from)) - @total_to(leg.position))
}

fn Track.per_cycle(self) -> F64 { @totals[@totals.size - 1] }

fn Track.total_before(self, part: Int) -> F64 {
  require 0 <= part < @totals.size

  if part == 0 { 0.0 } else { @totals[part - 1] }
}

// Returns the use in this long from the start of a cycle.
fn Track.total_to(self, position: Duration) -> F64 {
  cycle = @pattern.cycle
  whole_parts = position / cycle.part_length
  part = whole_parts.floor_mod(cycle.parts)
  within = @pattern.rates[part] * hours(position % cycle.part_length)
  @per_cycle() * F64(whole_parts / cycle.parts) + @total_before(part) + within
}

// Returns when an amount would have been used if the leg never ended.
fn Track.time_in(self, leg: Leg, amount: F64) -> Moment {
  slack = (amount + @peak) * tolerance
  if amount <= 0.0 or amount - slack <= leg.used { return leg.from }

  cycle = @pattern.cycle
  goal = amount - leg.used + @total_to(leg.position)
  var cycles = 0.0, part = @part_reaching(goal - slack, leg.position / cycle.part_length)
  if part is none {
    cycles = max(((goal - slack - @peak) / @per_cycle()).ceil(), 1.0)
    part = @part_reaching(min(goal - slack - cycles * @per_cycle(), @peak), 0)
  }

  last = part else return calendar_end
  left = goal - cycles * @per_cycle() - @total_before(last)
  whole = @pattern.rates[last] * hours(cycle.part_length)
  micros = cycle.part_length.micros()
  taken = if left >= whole - slack {
    micros
  } else {
    (F64(micros) * left / whole).round().to_int_clamped(0, micros)
  }

  // Any count that's clamped here is past the end of the calendar.
  wait = cycle.length() * cycles.to_int_clamped(0, 1 << 60) + cycle.part_length * last + 1us * taken
  leg.from + max(wait - leg.position, 0s)
}

// Returns the first part, from `first` on, that ends with at least this total.
fn Track.part_reaching(self, total: F64, first: Int) -> Int? {
  claim if result is some(part) { 0 <= part < @pattern.rates.size }

  for part in max(first, 0)..@pattern.rates.size {
    if @totals[part] >= total { return part }
  }

  none
}
