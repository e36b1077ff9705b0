// Measures how unevenly use has gone, which decides how far apart the early and late times are.
import ./growth { Growth, carryover_in, growth_in, spell_factor }
import ./ledger { Step }
import ./ordinary { hours_in, used_in }
import ./pattern { Habit, Pattern }
import ./periods { Pace, Period, clear_of_refills, periods_of }
import ./times { Milestones }
import ./trend { has_come_nearer, is_at_farthest, largest_setback, outruns_retreats }

// With fewer cycles than this, the history is cut into `fallback_periods` short periods instead.
// Busy hours then count as scatter, which is fair, since they haven't yet been seen to repeat.
const fewest_cycles = 3
const fallback_periods = 8

// The most that rounding adds to the use between two troughs of a swing, which is 1 at each.
const trough_rounding = 2.0

// `heaviest_use` usually settles within ten rounds.
const most_rounds = 100

// While the pattern uses x, real use may stray from it by sqrt(spread * (x + x * x / seen)). The
// first term is chance, and the second is the error in a rate that was learned from `seen` of use.
pub type Scatter {
  spread: F64,
  seen: F64,

  // How far off the latest reading may be.
  jitter: F64,

  // This is none until there are enough cycles to compare.
  course: Course? = none,
}

// How use has gone from one cycle to the next. The pattern uses `rate` an hour, and `per_period` in
// each period whose `carryover` was measured.
data Course { rate: F64, per_period: F64, carryover: F64, growth: Growth }

// Returns none if the steps don't show that the level is approaching its limit.
pub fn measure_approach(steps: [Step], habit: Habit) -> Scatter? {
  require steps.size >= 2
  claim if result is not none {
    not is_at_farthest(steps) and habit.pattern.average_rate() > 0.0
  }

  // The net use may be negative, if the history begins at the peak of a swing and ends in a trough.
  rate = habit.pattern.average_rate()
  if not (has_come_nearer(steps) and rate > 0.0) { return none }

  compared = if habit.whole_swings is some(whole) { whole[..] } else { steps }
  length = habit.pattern.cycle.length()
  cycles = periods_of(clear_of_refills(compared, length), length)
  course = course_of(cycles, rate)
  periods = if course is none { short_periods(compared) } else { cycles }
  scatter = Scatter {
    spread: student_t(periods.size - 1).powi(2) * Pace(periods).variance() / rate,
    seen: rate * hours_in(steps),
    jitter: jitter_in(compared, habit.pattern),
    course,
  }

  // Use that comes in rare bursts only outruns retreats, and a slow trend under large daily swings
  // only outruns chance.
  outruns_chance = scatter.seen > (scatter.spread * scatter.seen).sqrt() + scatter.jitter
  if not (outruns_retreats(steps) or outruns_chance) { return none }
  whole = habit.whole_swings else return scatter
  scatter.widened_for_swing(whole, steps, habit.pattern)
}

// Adds what's missed by going from one trough of a swing to the next, as the steps of `whole` do.
fn Scatter.widened_for_swing(self, whole: [Step], steps: [Step], pattern: Pattern) -> Scatter {
  require not whole.is_empty(), not steps.is_empty()

  // The level may now be above its last trough.
  trough = whole[whole.size - 1].to
  since = steps[steps.partition_point(step => step.to <= trough)..]
  height = pattern.expected_use(trough, steps[steps.size - 1].to) - used_in(since)

  // The troughs are rounded, and come at other times in each cycle, so the rate is a little off.
  error = trough_rounding + (used_in(whole) - pattern.average_rate() * hours_in(whole)).abs()
  Scatter {
    ..self,
    spread: @spread + error * error / @seen,
    jitter: max(@jitter, F64(largest_setback(steps))) + max(height, 0.0),
  }
}

// Returns the largest setback, apart from what a regular peak explains. Rounding may be 1 of that.
fn jitter_in(steps: [Step], pattern: Pattern) -> F64 {
  var jitter = 0.0
  for step in steps {
    setback = -F64(step.used)
    if setback > jitter {
      jitter = max(jitter, setback - max(pattern.fall_from_peak(step) - 1.0, 0.0))
    }
  }

  jitter
}

fn short_periods(steps: [Step]) -> List<Period> {
  require steps.size >= 2
  claim result.size >= 2

  steps.chunks(steps.size.ceil_div(fallback_periods)).map(chunk => Period(chunk))
}

// Only whole cycles will do, since busy hours would look like growth or a spell.
fn course_of(cycles: [Period], rate: F64) -> Course? {
  if cycles.size < fewest_cycles { return none }
  Course {
    rate,
    per_period: rate * cycles.sum(cycle => cycle.hours) / F64(cycles.size),
    carryover: carryover_in(cycles),
    growth: growth_in(cycles),
  }
}

pub fn Scatter.milestones(self, headroom: F64) -> Milestones {
  Milestones {
    early: @early_milestone(headroom),
    likely: headroom,
    late: @late_milestone(headroom),
  }
}

pub fn Scatter.early_milestone(self, headroom: F64) -> F64 {
  if headroom > @jitter { @early_use(headroom - @jitter) } else { 0.0 }
}

pub fn Scatter.late_milestone(self, headroom: F64) -> F64? { @most_use(headroom + @jitter) }

// Returns the headroom whose early milestone is where `capacity` would run out, if it were all that
// was left once the pattern had used this much. Use has been growing in the meantime.
pub fn Scatter.heavy_room(self, used: F64, capacity: F64) -> F64 {
  amount = capacity - @jitter
  tankful = if amount > 0.0 { @with_spells(amount).least_use(amount) } else { 0.0 }
  grown = if @course is some(course) { course.growth.grown_use(used, course.rate) } else { used }
  @heaviest_use(grown + tankful) + @jitter
}

// This is the same for the late milestone.
pub fn Scatter.light_room(self, used: F64, capacity: F64) -> F64 {
  x = max(used + (@late_milestone(capacity) else return F64.infinity()), 0.0)
  x - (@spread * (x + x * x / @seen)).sqrt() - @jitter
}

// Allows for spells and for growth.
fn Scatter.early_use(self, amount: F64) -> F64 {
  least = @with_spells(amount).least_use(amount)
  course = @course else return least
  course.growth.steady_use(least, course.rate)
}

// In spells, chance doesn't even out from one cycle to the next while this much is used.
fn Scatter.with_spells(self, amount: F64) -> Scatter {
  course = @course else return self
  Scatter { ..self, spread: @spread * spell_factor(course.carryover, amount / course.per_period) }
}

// Returns the amount whose least use, with spells, is x. The spells depend on that amount, so it's
// approached from below.
fn Scatter.heaviest_use(self, x: F64) -> F64 {
  if x <= 0.0 { return x }
  var amount = x
  for _ in 0..most_rounds {
    variance = @with_spells(amount).spread * x
    half = variance / (2.0 * @seen)
    more = x + half + (half * half + variance * (1.0 + x / @seen)).sqrt()
    if more <= amount { break }
    amount = more
  }

  amount
}

// Returns the least that the pattern may have used when real use reaches `amount`. A history that
// was short of bursts understates their scatter as well as their rate, so here the variance grows
// by (seen + amount) / (seen + x). That leaves (amount - x)^2 = widened * x.
fn Scatter.least_use(self, amount: F64) -> F64 {
  widened = @spread * (1.0 + amount / @seen)
  root = (widened * (widened / 4.0 + amount)).sqrt()
  amount * (amount / (amount + widened / 2.0 + root))
}

// Returns the most that it may have used, by solving (x - amount)^2 = spread * (x + x * x / seen).
// There's no most if the real rate may be zero.
fn Scatter.most_use(self, amount: F64) -> F64? {
  if @spread >= @seen { return none }
  root = (@spread * (@spread / 4.0 + amount + amount * amount / @seen)).sqrt()
  (amount + @spread / 2.0 + root) / (1.0 - @spread / @seen)
}

// The 95th percentile of Student's t distribution. The last row is within 0.01 of it.
table student_t(freedom: Int) -> F64 {
  1    => 6.314
  2    => 2.920
  else => 1.645 + 1.5 / (F64(freedom) - 0.89)
}
