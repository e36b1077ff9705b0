import ./samples { hour, hourly, moment }

expect calendar_start == moment("0000-01-01T00:00:00Z")
expect calendar_end == moment("9999-12-31T23:59:59Z") + 1s

expect Limit.falls_to(10).headroom(35) == 25
expect Limit.rises_to(100).headroom(35) == 65
expect Limit.rises_to(100).headroom(101) == -1
expect Limit.falls_to(Int.min_value()).headroom(Int.max_value()) == 18_446_744_073_709_551_615

test "readings in order are accepted, even if one was sent twice" {
  check_readings([])
  check_readings(hourly([9, 8]) + [Reading { at: hour(1), level: 8 }])
}

test "a bad reading is named" {
  (at, flaw) = each(
    (hour(0), Flaw.out_of_order),
    (hour(1), Flaw.conflicting),
    (calendar_end, Flaw.outside_calendar),
    (calendar_start - 1us, Flaw.outside_calendar),
  )

  check_readings(hourly([9, 8]) + [Reading { at, level: 7 }]) catch refusal {
    expect refusal == BadReading { index: 2, flaw }
    return
  }

  panic("the reading was accepted")
}

test "the first of several bad readings is named" {
  readings = hourly([9, 8]) + hourly([7]) + [Reading { at: calendar_end, level: 6 }]
  expect check_readings(readings) fails BadReading { index: 2, flaw: :out_of_order }
  expect check_readings(readings[3..]) fails BadReading { index: 0, flaw: :outside_calendar }
}

expect "{BadReading { index: 2, flaw: :out_of_order }}"
  == "the reading at index 2 is earlier than the one before it"
