import ./samples { hourly_steps, office_use }

fn surge_in(uses: [Int]) -> F64? { surge_rate(hourly_steps(uses), Cycle.daily()) }

test "a surge is found at its full rate, however long it has lasted" {
  expect surge_in(office_use(720) + List.filled(each(1..72), 50)) == 50.0
}

test "a surge is over one and a half times as fast, after a unit for rounding" {
  expect surge_in(List.filled(100, 100) + [152]) == 152.0
  expect surge_in(List.filled(100, 100) + [151]) is none
}

test "a surge needs four earlier periods, besides the one that it may have begun in" {
  expect surge_in(List.filled(5, 10) + [50]) == 50.0
  expect surge_in(List.filled(4, 10) + [50]) is none
}

test "ordinary busy hours aren't a surge" { expect surge_in(office_use(each(24..120))) is none }

test "a coarse gauge's first tick isn't a surge" {
  expect surge_in(List.filled(100, 0) + [1]) is none
}

test "a large jitter isn't a surge" { expect surge_in([4, -5, 3, -2, 4, -4, -5, 12]) is none }

expect surge_in([]) is none
