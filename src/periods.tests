import ./samples { hour, hourly_steps, is_close }

expect periods_of(hourly_steps([1, 2, 3, 4, 5]), 2h) == [
  Period { from: hour(1), used: 5.0, hours: 2.0 },
  Period { from: hour(3), used: 9.0, hours: 2.0 },
]

expect periods_of(hourly_steps([1, 2]), 3h) == []

test "a longer period counts for more" {
  pace = Pace([Period(hourly_steps([6])), Period(hourly_steps([2, 2, 2]))])
  expect is_close(pace.rate, 3.0)
  expect is_close(pace.variance(), 12.0)
}
