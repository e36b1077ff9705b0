import ./samples { berlin, hour, moment }

expect Cycle.daily().part_at(moment("2027-01-08T17:59:59Z")) == 17
expect Cycle.daily().part_at(moment("1965-06-01T03:30:00Z")) == 3
expect Cycle.weekly().part_at(moment("2027-01-04T00:00:00Z")) == 0
expect Cycle.weekly().part_at(moment("2027-01-10T23:00:00Z")) == 167

test "shifts may begin at any time of day" {
  shifts = Cycle(3, 8h, offset: 6h)
  expect [5, 6, 13, 14, 22].map(count => shifts.part_at(hour(count))) == [2, 0, 0, 1, 2]
}

test "nine in the morning is the same part in winter and summer" {
  days = Cycle.daily(berlin())
  expect days.part_at(moment("2027-01-08T09:00:00+01:00")) == 9
  expect days.part_at(moment("2027-07-08T09:00:00+02:00")) == 9
  expect Cycle.weekly(berlin()).part_at(moment("2027-07-05T09:00:00+02:00")) == 9
}

fn minutes_by_part(cycle: Cycle, from: Moment, to: Moment) -> List<Int> {
  var minutes = List.filled(cycle.parts, 0)
  for span in cycle.spans(from, to) { minutes[span.part] += span.length / 1m }
  minutes
}

test "an hour is skipped in spring and repeated in autumn" {
  (from, to, expected) = each(
    ("2027-03-28T00:00:00+01:00", "2027-03-29T00:00:00+02:00", 0),
    ("2027-10-31T00:00:00+02:00", "2027-11-01T00:00:00+01:00", 120),
  )

  expect minutes_by_part(Cycle.daily(berlin()), moment(from), moment(to))
    == List.filled_by(24, part => if part == 2 { expected } else { 60 })
}

test "spans agree with a count of each minute" (parts: u8, length: u8, start: u16, minutes: u16) {
  cycle = Cycle(Int(parts) + 1, 1m * (Int(length) + 1), berlin())
  from = moment("2027-03-28T01:00:00Z") - 1m * start
  var expected = List.filled(cycle.parts, 0)
  for minute in 0..Int(minutes) { expected[cycle.part_at(from + 1m * minute)] += 1 }
  expect minutes_by_part(cycle, from, from + 1m * minutes) == expected
}
