// Adds steps up into longer periods, to compare one stretch of history with another.
import ./ledger { Step }
import ./ordinary { are_in_order, hours_in, used_in }

// `hours` leaves out the time between steps, such as refills, when use couldn't be seen.
internal data Period { from: Moment, used: F64, hours: F64 }

internal fn Period.new(steps: [Step]) -> Period {
  require not steps.is_empty()

  Period { from: steps[0].from, used: used_in(steps), hours: hours_in(steps) }
}

internal fn Period.rate(self) -> F64 { @used / @hours }

// Returns periods of at least this length, oldest first. They're counted back from the latest step,
// so any steps that are left over are the oldest.
internal fn periods_of(steps: [Step], length: Duration) -> List<Period> {
  // Each period takes up at least one step, and at least its length.
  claim result.size <= steps.size
  claim if are_in_order(steps) {
    every i, period in result { leaves_room(period.from, result.size - i, steps, length) }
  }

  var periods = List<Period>(), end = steps.size
  for first in reverse 0..steps.size {
    invariant if are_in_order(steps) {
      (end == 0
          or length.micros() * periods.size
            <= (steps[steps.size - 1].to - steps[end - 1].to).micros())
        and every i, period in periods { leaves_room(period.from, i + 1, steps, length) }
    }

    if steps[end - 1].to - steps[first].from >= length {
      periods.push(Period(steps[first..end]))
      end = first
    }
  }

  periods.reversed()
}

// Leaves out the last step if a regular refill comes next. Otherwise the latest period would reach
// back across one, and might have the peak before it as well as its own.
internal fn clear_of_refills(steps: [Step], length: Duration) -> [Step] {
  end = steps.last()?.to else return steps
  is_due = [1, 2].all(count => {
    at = end - length * count
    next = steps.partition_point(step => step.to <= at)
    next > 0 and steps.get(next) is some(step) and step.from > at
  })

  if is_due { steps[..steps.size - 1] } else { steps }
}

// `from` is early enough for `count` periods to fit in the rest of the steps.
internal spec fn leaves_room(from: Moment, count: Int, steps: [Step], length: Duration) -> Bool {
  1 <= count <= steps.size
    and from <= steps[steps.size - count].from
    and length.micros() * count <= (steps[steps.size - 1].to - from).micros()
}

// The running mean and variance of periods' rates, weighted by their hours (Welford's method).
internal data Pace { count: Size = 0, hours: F64 = 0.0, rate: F64 = 0.0, squares: F64 = 0.0 }

internal fn Pace.new(periods: [Period]) -> Pace {
  claim result.count == periods.size

  var pace = Pace {}
  for period in periods { pace.add(period) }

  pace
}

internal fn Pace.add(edit self, period: Period) {
  require @count < 1 << 56
  claim @count == old @count + 1

  surprise = period.rate() - @rate
  share = period.hours / (@hours + period.hours)
  @squares += surprise * surprise * share * @hours
  @rate += surprise * share
  @hours += period.hours
  @count += 1
}

// Returns how much the variance of total use grows with each hour.
internal fn Pace.variance(self) -> F64 {
  require @count >= 2

  @squares / F64(@count - 1)
}
