// Plans for disks that a job fills part of, for a little while each night.
import untilempty { Forecast, Plan, Reading, forecast }
import ./levels { after, early_with }

// It grows by 1 a minute for 30 days, and its reading at 02:10 is higher by 100,000.
fn disk(start: Int) -> Forecast {
  readings = List.filled_by(4321, i => Reading {
    at: after(-720) + 10m * i,
    level: start + 10 * i + if i % 144 == 13 { 100_000 } else { 0 },
  })

  forecast(readings, :rises_to(1_000_000))
}

fn regular_plan(level: Forecast) -> Plan { Plan { refills: level.regular_refills() } }

test "a plan's early time allows for a brief nightly peak" {
  (start, soonest, full) = each((850_000, 0, 122), (700_000, 2210, 2618), (857_000, 0, 2))
  level = disk(start)
  expect early_with(level, regular_plan(level)) is some(early)
    and after(soonest) <= early <= after(full) + 10m
}

test "an order allows for a brief nightly peak" {
  level = disk(850_000)
  expect level.order_size(regular_plan(level), after(1), after(720)) is :amount(size)
    and 35_090 <= size <= 60_091
}
