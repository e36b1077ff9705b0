// Tries plans whose answers are known.
import untilempty { Cycle, Forecast, Plan, Reading, Refill, forecast }
import ../src/samples {
  after, berlin, draining, early_with, exactly, moment, once, repeating, shop, steady_tank,
  tank_using, times_with,
}

test "with an empty plan the tank is overdue" {
  expect times_with(steady_tank(), Plan {}) == exactly(after(30))
  expect steady_tank().with_plan(Plan {}).reorder(48h, after(0)) == :overdue
}

test "a booked delivery puts off the date and the order" {
  plan = Plan { refills: [once(500, each(24, 30))] }
  expect times_with(steady_tank(), plan) == exactly(after(80))
  expect steady_tank().with_plan(plan).reorder(48h, after(0)) == :due_by(after(32))
}

test "a refill that's too late, or was due by the last reading, isn't counted" {
  at = each(after(31), after(30) + 1us, after(0), after(-5))
  expect times_with(steady_tank(), Plan { refills: [Refill { at, amount: 500 }] })
    == exactly(after(30))
}

test "a delivery lasts through a shop's busy hours" {
  expect times_with(shop(), Plan {}) == exactly(after(37))
  expect times_with(shop(), Plan { refills: [once(300, 20)] }) == exactly(after(61))
}

test "a shop that's empty at closing time isn't saved by a delivery that evening" {
  plan = Plan { refills: [once(150, 20), once(300, 44)] }
  expect times_with(shop(), plan) == exactly(after(42))
}

test "what doesn't fit is lost" {
  expect times_with(steady_tank(), Plan { refills: [once(500, 24)], full_level: 400 })
    == exactly(after(64))
  expect times_with(steady_tank(), Plan {
    refills: [once(100, 60), once(500, 24)],
    full_level: 400,
  }) == exactly(after(74))
}

test "a cleanup can't take a disk below its full level" {
  readings = List.filled_by(4, i => Reading { at: after(i - 3), level: 670 + 10 * i })
  plan = Plan { refills: [once(5000, 24)], full_level: 600 }
  expect times_with(forecast(readings, :rises_to(1000)), plan) == exactly(after(64))
}

test "a refill doesn't lower a level that's beyond full" {
  expect times_with(steady_tank(), Plan { refills: [once(500, 1)], full_level: 100 })
    == exactly(after(30))
}

test "use goes on growing after the tank is filled" {
  growing = tank_using(List.filled_by(720, i => 100 + i / 24), 50_000)

  // By then it's 140 an hour, and it will be 150 an hour 240 hours later.
  early = early_with(growing, Plan { refills: [once(99_000, 240)], full_level: 34_680 })
  expect early is some(at) and after(240 + 216) < at <= after(240 + 241)
}

test "a full level at or past the limit is refused, whatever the forecast" {
  level = each(steady_tank(), tank_using([], 0), forecast([], :falls_to(0)))
  expect level.with_plan(Plan { full_level: each(0, Int.min_value()) }) fails :full_level_at_limit
  expect forecast([], :rises_to(9)).with_plan(Plan { full_level: 10 }) fails :full_level_at_limit
}

test "a repeat comes in every cycle, however long ago it began" {
  plan = Plan { refills: [repeating(200, each(12, -36, 12 - 24 * 5_000_000))] }
  expect times_with(steady_tank(), plan) == exactly(after(130))
}

test "a repeat that was due at the last reading next comes a cycle later" {
  expect times_with(steady_tank(), Plan { refills: [repeating(200, 0)] }) == exactly(after(70))
}

test "a repeat that makes up for all use covers the tank, if it begins in time" {
  covered = steady_tank().with_plan(Plan { refills: [repeating(240, each(12, 30))] })
  expect covered == :covered and covered.reorder(48h, after(0)) == :not_needed
  expect times_with(steady_tank(), Plan { refills: [repeating(240, 36)] }) == exactly(after(30))
}

test "a repeat that's 1 short each day runs out after a thousand years" {
  // It's lowest just before each delivery, at 365,000 before the first.
  level = tank_using(List.filled(720, 10), 365_120)
  expect times_with(level, Plan { refills: [repeating(239, 12)] })
    == exactly(after(12 + 24 * 365_001) - 6m)
}

test "a delivery that's centuries away overflows on its own day" {
  level = tank_using(List.filled(720, 10), 365_120)
  day = 300_000 + each(0, 77, 150)
  plan = Plan { refills: [repeating(239, 12), once(900_000, 24 * day)], full_level: 400_120 }

  // That day's repeat fills it again, and 399,880 is left before the next one.
  expect times_with(level, plan) == exactly(after(12 + 24 * (day + 399_882)) - 6m)
}

test "a full level keeps what a repeat has to spare from piling up" {
  level = tank_using(List.filled_by(720, i => 10_000 + i / 24), 500_000)
  refills: List<Refill> = [repeating(300_000, 12)]

  // Use grows by 24 a day each day, and outruns the repeat after 2,470 days.
  expect early_with(level, Plan { refills }) is some(early) and early > after(24 * 4900)
  expect early_with(level, Plan { refills, full_level: 500_000 }) is some(sooner)
    and after(24 * 2470) < sooner < after(24 * 2620)
}

// It uses 10 an hour, and gets 10 a day by Berlin's clock, from `first` on.
fn dry_in_berlin(last: Text, left: Int, first: Text) -> Moment? {
  readings = draining(List.filled(720, 10), left, moment(last))
  level = forecast(readings, :falls_to(0), Cycle.daily(berlin())) catch _ { panic("in order") }
  early_with(level, Plan { refills: [Refill { at: moment(first), amount: 10, repeats: true }] })
}

test "a repeat follows the cycle's clock" {
  // In summer 09:00 is an hour sooner in UTC, and only then does it come in time.
  (last, first) = ("2027-03-28T00:00:00Z", "2027-01-01T09:00:00+01:00")
  expect dry_in_berlin(last, 70, first) == moment("2027-03-28T08:00:00Z")
  expect dry_in_berlin(last, 69, first) == moment("2027-03-28T06:54:00Z")
}

test "a repeat comes once in an hour that's skipped or repeated" {
  first = "2027-01-01T02:30:00+01:00"
  expect dry_in_berlin("2027-03-28T00:00:00Z", 10, first) == moment("2027-03-28T02:00:00Z")
  expect dry_in_berlin("2027-10-31T00:00:00Z", 50, first) == moment("2027-10-31T06:00:00Z")

  // It came before this reading, though the clock shows 02:10 again.
  expect dry_in_berlin("2027-10-31T01:10:00Z", 50, first) == moment("2027-10-31T06:10:00Z")
}

test "a repeat may begin the second time that the clock shows its hour" {
  (last, first) = ("2027-10-31T00:00:00Z", "2027-10-31T02:30:00+01:00")
  expect dry_in_berlin(last, 10, first) == moment("2027-10-31T01:00:00Z")
  expect dry_in_berlin(last, 250, first) == moment("2027-11-01T03:00:00Z")
}

test "a refill only counts for the times that it comes by" {
  uneven = tank_using(List.filled_by(720, i => [7, 13, 13, 7][i / 24 % 4]), 1000)
  before = times_with(uneven, Plan {})
  planned = times_with(uneven, Plan { refills: [once(500, 99)] })
  expect planned[0] == before[0] and planned[1] == after(150)
  expect planned[2] is some(late) and late > after(150)
}

test "the early time allows for a surge to go on" {
  leaking = tank_using(List.filled(720, each(10, -1)) + [100, 100], 500)
  expect early_with(leaking, Plan { refills: [once(500, 2)] }) == after(10)
}

test "where the forecast has no date, its answer stands" {
  plan = Plan { refills: [once(500, 1)] }
  empty = tank_using(List.filled(720, 10), 0).with_plan(plan)
  expect empty == :reached and empty.reorder(48h, after(0)) == :overdue
  expect tank_using([0, 0, 0], 300).with_plan(plan) == :not_approaching
  expect tank_using([1, 1, 1], 1 << 50).with_plan(plan) == :too_distant
  expect tank_using([10], 300).with_plan(plan).reorder(48h, after(0)) == :unknown
}

test "a time that doesn't come by the year 9999 is missing" {
  covered =
    steady_tank().with_plan(Plan { refills: [once(Int.max_value(), 1), once(Int.max_value(), 2)] })
  expect covered == :covered and covered.reorder(48h, after(0)) == :not_needed

  // Usual use comes to 601 million by then.
  uneven = tank_using(List.filled_by(720, i => [13, 7, 7, 7][i / 24 % 4]), 1000)
  expect times_with(uneven, Plan { refills: [once(610_000_000, 1)] }) is [some(_), none, none]
}

test "an amount under 1 is refused, wherever it's due" {
  plan = Plan { refills: [once(1, 1), once(each(0, -1, Int.min_value()), each(-5, 24))] }
  expect steady_tank().with_plan(plan) fails :amount_under_one(1)
  expect tank_using([], 0).with_plan(plan) fails :amount_under_one(1)
}

test "no plan changes the times of a forecast that was put together by hand" {
  made = Forecast { outlook: steady_tank().outlook, ledger: steady_tank().ledger, pattern: none }
  expect times_with(made, Plan { refills: [once(500, 24)] }) == exactly(after(30))
}

test "README.md's plan gives what it shows" {
  liters = [400, 352, 299, 251, 900, 848, 801]
  readings = List.filled_by(7, day => Reading { at: after(24 * (day - 4)), level: liters[day] })
  (level, now) = (forecast(readings, :falls_to(0)), readings[6].at)
  plan = Plan { refills: [Refill { at: now + 10 * 24h, amount: 800 }], full_level: 1000 }
  expect level.with_plan(plan).reorder(72h, now) == :due_by(moment("2027-02-05T00:39:24.795619Z"))
  expect level.order_size(plan, now + 25 * 24h, now + 40 * 24h) == :amount(574)
}
