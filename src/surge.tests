import ./samples { hourly_steps, office_use }

fn surge_in(uses: [Int]) -> F64? { surge_rate(hourly_steps(uses), Cycle.daily()) }

test "a surge is found at its full rate, however long it has lasted" {
  expect surge_in(office_use(720) + List.filled(each(1..72), 50)) == 50.0
}

test "ordinary busy hours aren't a surge" { expect surge_in(office_use(each(24..120))) is none }

test "a coarse gauge's first tick isn't a surge" {
  expect surge_in(List.filled(100, 0) + [1]) is none
}

test "a large jitter isn't a surge" { expect surge_in([4, -5, 3, -2, 4, -4, -5, 12]) is none }

expect surge_in([]) is none
