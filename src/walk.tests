import ./cycle { Cycle }
import ./pattern { learn }
import ./samples { berlin, hour, hourly_steps, moment, office_use }
import ./times { Milestones, walk_to }

fn office(cycle: Cycle = Cycle.daily()) -> Pattern {
  learn(hourly_steps(office_use(24)), cycle).pattern
}

fn time_to_use(amount: F64, pattern: Pattern, from: Moment) -> Moment? {
  walk_to(Milestones { early: amount / 3.0, likely: amount, late: none }, pattern, from)?.likely
}

test "the walk passes each milestone in a busy hour" {
  milestones = Milestones { early: 15.0, likely: 95.0, late: 810.0 }
  times = walk_to(milestones, office(), hour(0)) else panic("no times")
  expect times.early == hour(10) + 30m and times.likely == hour(34) + 30m
  expect times.late == hour(250)
}

test "a tank that runs dry at closing time doesn't last until morning" {
  thirds = learn(hourly_steps([1, 0, 0, 0, 0, 0]), Cycle(2, 3h)).pattern
  cycles = each(1..50)
  expect time_to_use(F64(cycles), thirds, hour(0)) == hour(6 * cycles - 3)
}

test "rounding the early time doesn't push the likely one past a peak" {
  swing = learn(hourly_steps([-80, 1, 35, 17, -42, 70]), Cycle(6, 1h)).pattern
  expect time_to_use(1.0, swing, hour(0)) == hour(6)
}

test "busy hours move with the clocks" {
  // This was learned in winter, when 09:00 in UTC is 10:00 in Berlin.
  expect time_to_use(80.0 * 180.0 + 5.0, office(Cycle.daily(berlin())), hour(0))
    == moment("2027-07-03T10:30:00+02:00")
}

test "a level that swings reaches its limit on a peak" {
  swing = learn(hourly_steps([1000, -999]), Cycle(2, 1h)).pattern
  expect time_to_use(1500.0, swing, hour(0)) == hour(1001)
}

test "a time past the end of the calendar isn't given" {
  pattern = office(Cycle.daily(berlin()))
  expect time_to_use(1e9, pattern, hour(0)) is none
  milestones = Milestones { early: 0.0, likely: 10.0, late: 1e9 }
  times = walk_to(milestones, pattern, hour(0)) else panic("no times")
  expect times.early == hour(0) and times.likely == hour(10) and times.late is none
}

test "a short cycle doesn't make a long walk slow" {
  steady = learn(hourly_steps([1]), Cycle(1, 1m)).pattern
  expect time_to_use(1e7, steady, hour(0)) is some(at) and (at - hour(10_000_000)).abs() < 1s
}

test "the walk agrees with one that goes hour by hour" (uses: List<i8>, amount: u16) {
  rates = uses.map(used => Int(used) + 40)
  if rates.sum() <= 0 { return }
  pattern = learn(hourly_steps(rates), Cycle(rates.size, 1h, berlin())).pattern
  from = moment("2027-03-25T00:00:00Z")
  var at = from, left = F64(amount)
  while left > 0.0 {
    rate = pattern.rates[pattern.cycle.part_at(at)]
    at += if rate > left {
      Duration.from_float_seconds(3600.0 * left / rate) else panic("finite")
    } else {
      1h
    }

    left -= rate
  }

  expect time_to_use(F64(amount), pattern, from) is some(found) and (found - at).abs() < 1ms
}
