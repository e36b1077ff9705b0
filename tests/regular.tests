// Finds the regular cleanups of disks that grow by 1,000 an hour.
import untilempty { Cycle, Forecast, Plan, Reading, Refill, forecast }
import ../src/samples {
  after, berlin, exactly, hour, hourly, moment, repeating, tank_using, times_with,
}

// It's read for 30 days. Each cleanup is the time of the reading that it ends by, and its size.
fn cleaned_disk(
  cleanups: [(Moment, Int)],
  interval: Duration = 1h,
  last: Moment = after(0),
  cycle: Cycle = Cycle.daily(),
  smallest_refill: Int? = 100,
) -> Forecast {
  var readings: List<Reading> = [Reading { at: last - 720h, level: 400_000 }]
  for i in 0..720h / interval {
    at = readings[i].at + interval
    cleaned = cleanups.sum(((end, size)) => if end == at { size } else { 0 })
    readings.push(Reading { at, level: readings[i].level + interval * 1000 / 1h - cleaned })
  }

  forecast(readings, :rises_to(1_000_000), cycle, smallest_refill) catch _ {
    panic("the readings are in order")
  }
}

// There's a cleanup between 02:00 and 03:00 each night, and the last ones have their own sizes.
fn nightly(usual: Int, latest: [Int] = []) -> Forecast {
  sizes = List.filled(30 - latest.size, usual) + latest
  cleaned_disk(
    List.filled_by(30, day => (after(24 * day - 717), sizes[day])),
    smallest_refill: none,
  )
}

fn cleaned_at(hours: [Int]) -> Forecast { cleaned_disk(hours.map(count => (after(count), 9000))) }

test "a nightly cleanup is regular, but never assumed" {
  cleaned = nightly(21_600)
  expect cleaned.ledger.refills().map(step => step.refilled) == List.filled(30, i128(20_600))
  expect cleaned.outlook is :approaching(times) and times.early == after(528)
  expect times_with(cleaned, Plan {}) == exactly(after(528))
  expect cleaned.regular_refills() == [repeating(21_600, 3)]
  expect times_with(cleaned, Plan { refills: cleaned.regular_refills() })
    == exactly(after(5258) + 24m)
}

test "a cleanup that removes all growth covers the disk" {
  cleaned = nightly(24_000)
  expect cleaned.regular_refills() == [repeating(24_000, 3)]
  expect cleaned.with_plan(Plan { refills: cleaned.regular_refills() }) == :covered
}

test "a weekly cycle has a repeat for each weekday's cleanup" {
  // It's cleaned between 01:00 and 02:00 on weekdays, and last read as a Saturday begins.
  uses = List.filled_by(624, i => if i % 24 == 1 and i % 168 < 120 { -23_000 } else { 1000 })
  levels = List.filled_by(625, i => 800_000 + uses[..i].sum())
  cleaned = forecast(hourly(levels), :rises_to(1_000_000), Cycle.weekly())
  refills = cleaned.regular_refills()
  expect refills == [50, 74, 98, 122, 146].map(due => Refill {
    at: hour(624 + due),
    amount: 24_000,
    repeats: true,
  })

  expect times_with(cleaned, Plan { refills }) == exactly(hour(624 + 176))
}

test "the least of the last three cleanups is the amount" {
  latest = each([21_600, 18_000, 24_000], [18_000, 21_600, 24_000], [24_000, 21_600, 18_000])
  expect nightly(21_600, latest).regular_refills() == [repeating(18_000, 3)]
  expect nightly(21_600, [15_000, 21_600, 21_600, 21_600]).regular_refills()
    == [repeating(21_600, 3)]
}

test "a cleanup isn't regular if one of the last three didn't happen" {
  latest = each([21_600, 21_600, 0], [21_600, 0, 21_600], [0, 21_600, 21_600])
  expect nightly(21_600, latest).regular_refills() == []
}

test "the latest has to have ended under a cycle before the last reading" {
  expect cleaned_at([-48, -24, 0]).regular_refills() == [repeating(9000, 24)]
  expect cleaned_at([-71, -47, -23]).regular_refills() == [repeating(9000, 1)]
  expect cleaned_at([-72, -48, -24]).regular_refills() == []
}

test "the earlier ones may be an hour off, and no more" {
  expect cleaned_at([-58 + each(-1, 1), -34 + each(-1, 1), -10]).regular_refills()
    == [repeating(9000, 14)]
  expect cleaned_at(each([-60, -35, -10], [-58, -32, -10])).regular_refills() == []
}

test "back-to-back cleanups count as one" {
  expect cleaned_at([-59, -58, -35, -34, -11, -10]).regular_refills() == [repeating(18_000, 14)]
}

test "no cleanup is used twice, and the latest has first choice" {
  expect cleaned_at([-58, -34, -11, -9]).regular_refills() == [repeating(9000, 15)]
  expect cleaned_at([-71, -47, -23, 0]).regular_refills() == [repeating(9000, 24)]
}

test "cleanups that come every half hour each find their own earlier ones" {
  cleanups = List.filled_by(1440, i => (after(0) - 30m * i, 450 + 10 * (i % 2)))
  expected = List.filled_by(48, i => Refill {
    at: after(0) + 30m * (i + 1),
    amount: 460 - 10 * (i % 2),
    repeats: true,
  })

  expect cleaned_disk(cleanups, 6m).regular_refills() == expected
}

test "the use that's added to a cleanup is rounded to the nearest whole number" {
  // It uses 10.4 or 10.6 an hour, and its refills are read an hour apart.
  (fifths, amount) = each((2, 510), (3, 511))
  uses =
    List.filled_by(120, i => if i % 24 == 2 { -500 } else if i / 24 < fifths { 11 } else { 10 })
  expect tank_using(uses, 5000).regular_refills() == [repeating(amount, 3)]
}

test "a regular cleanup keeps its time on the cycle's clock" {
  // The clocks go forward on 28 March.
  cleanups = List.filled_by(4, day => (moment("2027-03-24T22:00:00+01:00") + 24h * day, 9000))
  cleaned = cleaned_disk(cleanups, 1h, moment("2027-03-27T23:00:00+01:00"), Cycle.daily(berlin()))
  expect cleaned.regular_refills().map(refill => refill.at) == [moment("2027-03-28T22:00:00+02:00")]

  // This one ended an hour sooner by the clock, which is two hours sooner in UTC.
  moved = cleanups + [(moment("2027-03-28T21:00:00+02:00"), 9000)]
  later = cleaned_disk(moved, 1h, moment("2027-03-29T00:00:00+02:00"), Cycle.daily(berlin()))
  expect later.regular_refills().map(refill => refill.at) == [moment("2027-03-29T21:00:00+02:00")]
}

expect each(forecast([], :falls_to(0)), tank_using([-500], 900), cleaned_at([])).regular_refills()
  == []
