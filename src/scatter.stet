// Measures how unevenly use has gone, which decides how far apart the early and late times are.
import ./ledger { Step }
import ./pattern { Pattern, hours_in }
import ./periods { Pace, Period, periods_of }
import ./trend { has_come_nearer, is_at_farthest, largest_setback, outruns_retreats }
import ./walk { Milestones }

// With fewer cycles than this, the history is cut into `fallback_periods` pieces instead. Busy
// hours then count as scatter, which is fair, since they haven't yet been seen to repeat.
const fewest_cycles = 3
const fallback_periods = 8

// While the pattern uses x, real use may stray from it by sqrt(spread * (x + x * x / seen)). The
// first term is chance, and the second is the error in a rate that was learned from `seen` of use.
pub type Scatter {
  spread: F64,
  seen: F64,

  // How far off the latest reading may be.
  jitter: F64,
}

// Returns none if the steps don't show that the level is approaching its limit.
pub fn measure_approach(steps: [Step], pattern: Pattern) -> Scatter? {
  require steps.size >= 2
  claim if result is not none { not is_at_farthest(steps) and pattern.average_rate() > 0.0 }

  // The net use may be negative, if the history begins at the peak of a swing and ends in a trough.
  rate = pattern.average_rate()
  if not (has_come_nearer(steps) and rate > 0.0) { return none }

  periods = periods_to_compare(steps, pattern.cycle.length())
  scatter = Scatter {
    spread: student_t(periods.size - 1).powi(2) * Pace(periods).variance() / rate,
    seen: rate * hours_in(steps),
    jitter: F64(largest_setback(steps)),
  }

  // Use that comes in rare bursts only outruns retreats, and a slow trend under large daily swings
  // only outruns chance.
  outruns_chance = scatter.seen > (scatter.spread * scatter.seen).sqrt() + scatter.jitter
  if outruns_retreats(steps) or outruns_chance { scatter } else { none }
}

fn periods_to_compare(steps: [Step], cycle_length: Duration) -> List<Period> {
  require steps.size >= 2
  claim result.size >= 2

  cycles = periods_of(steps, cycle_length)
  if cycles.size >= fewest_cycles { return cycles }
  steps.chunks(steps.size.ceil_div(fallback_periods)).map(chunk => Period(chunk))
}

pub fn Scatter.milestones(self, headroom: F64) -> Milestones {
  Milestones {
    early: if headroom > @jitter { @least_use(headroom - @jitter) } else { 0.0 },
    likely: headroom,
    late: @most_use(headroom + @jitter),
  }
}

// Returns the least that the pattern may have used when real use reaches `amount`. A history that
// was short of bursts understates their scatter as well as their rate, so here the variance grows
// by (seen + amount) / (seen + x). That leaves (amount - x)^2 = widened * x.
fn Scatter.least_use(self, amount: F64) -> F64 {
  widened = @spread * (1.0 + amount / @seen)
  root = (widened * (widened / 4.0 + amount)).sqrt()
  amount * (amount / (amount + widened / 2.0 + root))
}

// Returns the most that it may have used, by solving (x - amount)^2 = spread * (x + x * x / seen).
// There's no most if the real rate may be zero.
fn Scatter.most_use(self, amount: F64) -> F64? {
  if @spread >= @seen { return none }
  root = (@spread * (@spread / 4.0 + amount + amount * amount / @seen)).sqrt()
  (amount + @spread / 2.0 + root) / (1.0 - @spread / @seen)
}

// The 95th percentile of Student's t distribution. The last row is within 0.01 of it.
table student_t(freedom: Int) -> F64 {
  1    => 6.314
  2    => 2.920
  else => 1.645 + 1.5 / (F64(freedom) - 0.89)
}
