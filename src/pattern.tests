import ./ordinary { used_in }
import ./samples { hour, hourly_steps, is_close, office_use }

fn office_step(from: Size, to: Size) -> Step {
  Step { from: hour(from), to: hour(to), used: office_use(to)[from..].sum(), refilled: 0 }
}

test "hourly readings give each hour its own rate" {
  pattern = learn(hourly_steps(office_use(60)), Cycle.daily()).pattern
  expect pattern.rates == office_use(24).map(used => F64(used))
  expect pattern.busy_parts() == [9, 10, 11, 12, 13, 14, 15, 16]
  expect is_close(pattern.average_rate(), 80.0 / 24.0)
  expect is_close(pattern.expected_use(hour(16) + 30m, hour(58)), 95.0)
}

test "a busy part is over a tenth above the average, and uses something" {
  expect learn(hourly_steps([111, 109, 80]), Cycle(3, 1h)).pattern.busy_parts() == [0]
  expect learn(hourly_steps([-1, -5]), Cycle(2, 1h)).pattern.busy_parts() == []
}

test "a weekly cycle learns that weekends are quiet" {
  uses = List.filled_by(336, i => if i % 168 < 120 { 3 } else { 1 })
  expect learn(hourly_steps(uses), Cycle(7, 24h)).pattern.rates
    == [3.0, 3.0, 3.0, 3.0, 3.0, 1.0, 1.0]
}

test "readings five hours apart still find the busy hours" {
  pattern = learn(List.filled_by(48, i => office_step(5 * i, 5 * i + 5)), Cycle.daily()).pattern
  expect pattern.busy_parts() == [9, 10, 11, 12, 13, 14, 15, 16]
  expect pattern.expected_use(hour(9), hour(17)) > 75.0
}

test "a long gap in the readings doesn't smear use into the night" {
  pattern = learn(hourly_steps(office_use(48)) + [office_step(48, 168)], Cycle.daily()).pattern
  expect pattern.rates[3] < 0.05 and pattern.rates[12] > 9.9
}

test "readings at the same time each day show no busy hours" {
  pattern = learn(List.filled_by(5, i => office_step(24 * i, 24 * i + 24)), Cycle.daily()).pattern
  expect pattern.rates.all(rate => is_close(rate, 80.0 / 24.0))
  expect pattern.busy_parts() == []
}

test "hours that weren't watched get the average rate" {
  pattern = learn(hourly_steps([2, 4]), Cycle.daily()).pattern
  expect pattern.rates == [2.0, 4.0] + List.filled(22, 3.0)
}

test "one second of an hour doesn't set its rate" {
  glimpse = Step { from: hour(2), to: hour(2) + 1s, used: 1, refilled: 0 }
  expect 4.4 < learn(hourly_steps([3, 3]) + [glimpse], Cycle.daily()).pattern.rates[2] < 4.5
}

// After a day at the office, each gap is a number of minutes and what's used in them.
fn steps_with(gaps: [(Int, Int)]) -> List<Step> {
  var steps = hourly_steps(office_use(24)), from = hour(24)
  for (minutes, used) in gaps {
    steps.push(Step { from, to: from + 1m * minutes, used, refilled: 0 })
    from += 1m * minutes
  }

  steps
}

// Returns how much more the pattern uses than the steps did. A history that eases back may end
// partway through a swing, if it's read at that time and at midnight on most days. The rest of the
// day has then been seen once less, so it has to count for more.
fn invented_use(steps: [Step]) -> F64 {
  pattern = learn(steps, Cycle.daily()).pattern
  length = steps[steps.size - 1].to - hour(0)
  invented = pattern.expected_use(hour(0), hour(0) + length) - used_in(steps)

  starts = steps.count(step => (step.from - hour(0)) % 24h == 0s)
  ends = steps.count(step => (step.to - hour(0)) % 24h == length % 24h)
  is_read_alike = min(starts, ends) >= 3 and 48h * min(starts, ends) >= length
  if length % 1h == 0s or not is_read_alike or steps.count(step => step.used < 0) < 2 {
    return invented
  }

  rest = steps.filter(step => (step.from - hour(0)) % 24h >= length % 24h)
  in_rest = rest.sum(step => pattern.expected_use(step.from, step.to)) - used_in(rest)
  invented + in_rest / F64(max(starts, ends) - 1)
}

test "the pattern neither loses nor invents use" (gaps: List<(u16, i8)>) {
  steps = steps_with(gaps.map(((minutes, used)) => (Int(minutes) + 1, Int(used))))
  expect is_close(invented_use(steps), 0.0)
}

// Drawn gaps seldom come at the same times each day.
test "nor does it if it's read at the same times each day" (uses: [i8; 9], time: u16) {
  minutes = Int(time) % 1439 + 1
  steps = steps_with(List.filled_by(9, i => ([minutes, 1440 - minutes][i % 2], Int(uses[i]))))
  expect is_close(invented_use(steps), 0.0)
}
