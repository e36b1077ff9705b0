// Measures the two ways in which one cycle's use tells of the next one's: it grows, or it comes in
// spells.
import ./ordinary { hours }
import ./periods { Pace, Period }

// A few weeks of uneven days often show less growth than there is, so this many standard errors are
// added to it. That's never more than the growth that they do show.
const growth_errors = 0.5

// Use per hour is `so_far` above its average by the end of the history, and rises by `per_hour`.
pub data Growth { so_far: F64 = 0.0, per_hour: F64 = 0.0 }

// Fits a straight line to the periods' rates. Use that's shrinking isn't counted on to shrink
// further.
internal fn growth_in(periods: [Period]) -> Growth {
  require periods.size >= 3

  pace = Pace(periods)
  last = periods[periods.size - 1]
  middle = periods.sum(period => period.hours * age(period, last)) / pace.hours
  breadth = periods.sum(period => period.hours * (middle - age(period, last)).powi(2))
  slope = periods.sum(
    period => period.hours * (middle - age(period, last)) * (period.rate() - pace.rate)
  ) / breadth
  if not (slope > 0.0) { return Growth {} }

  unexplained = max(pace.squares - slope * slope * breadth, 0.0) / F64(periods.size - 2)
  per_hour = slope + min(growth_errors * (unexplained / breadth).sqrt(), slope)
  Growth { so_far: per_hour * middle, per_hour }
}

// Returns the hours from the middle of a period to the end of the last one.
fn age(period: Period, last: Period) -> F64 {
  hours(last.from - period.from) + last.hours - period.hours / 2.0
}

// Returns how much would be used at a steady `rate`, in the time that it takes to use `amount` if
// that rate grows.
pub fn Growth.steady_use(self, amount: F64, rate: F64) -> F64 {
  start = 1.0 + @so_far / rate
  amount * (2.0 / (start + (start * start + 2.0 * @per_hour * amount / (rate * rate)).sqrt()))
}

// This is the opposite of `steady_use`. A level that eases back doesn't do so any faster.
pub fn Growth.grown_use(self, steady: F64, rate: F64) -> F64 {
  if steady <= 0.0 { return steady }
  steady * (1.0 + @so_far / rate + @per_hour * steady / (2.0 * rate * rate))
}

// Returns the correlation of each period's rate with the next one's, or 0 if that's negative.
internal fn carryover_in(periods: [Period]) -> F64 {
  pace = Pace(periods)
  surprises = periods.map(period => (period.rate() - pace.rate) * period.hours.sqrt())
  var shared = 0.0
  for i in 1..surprises.size { shared += surprises[i - 1] * surprises[i] }

  if shared > 0.0 { shared / surprises.sum(surprise => surprise * surprise) } else { 0.0 }
}

// Returns how many times as much the total of `count` periods varies as if they were independent.
pub fn spell_factor(carryover: F64, count: F64) -> F64 {
  if count <= 1.0 { return 1.0 }
  fading = 1.0 - carryover
  1.0 + 2.0 * carryover / fading * (1.0 - (1.0 - carryover.pow(count)) / (count * fading))
}
