// Forecasts tanks that are filled so slowly that no one hour of it looks like a refill.
import untilempty { Forecast, Reading, forecast }
import ../src/samples { hour, hourly }

// Each stretch is a number of hours, and how far the level rises in each of them.
fn each_hour(start: Int, stretches: [(Size, Int)]) -> List<Reading> {
  var levels: List<Int> = [start]
  for i, gain in stretches.flat_map(((hours, gain)) => List.filled(hours, gain)) {
    levels.push(levels[i] + gain)
  }

  hourly(levels)
}

fn totals_of(result: Forecast) -> (i128, i128) {
  (result.ledger.total_used(), result.ledger.total_refilled())
}

test "an eight-hour delivery is a refill, though the gauge jitters" {
  delivery: List<(Size, Int)> = each([(1, 10), (7, 10)], [(1, 17), (7, 9)])
  var readings = each_hour(90, [(80, -1)] + delivery + [(80, -1)])
  for i in 0..readings.size by 6 { readings[i].level += 2 }

  result = forecast(readings, :falls_to(0))
  expect totals_of(result) == (160, 80)
  expect result.outlook is :approaching(times) and hour(168 + 9) <= times.likely <= hour(168 + 13)
}

test "a delivery that takes 100 hours is a refill" {
  result = forecast(each_hour(3000, [(200, -10), (100, 14), (60, -10)]), :falls_to(0))
  expect totals_of(result) == (2600, 1400)
  expect result.outlook is :approaching(times) and times.likely == hour(360 + 180)
}

test "a level that rises for half of each day has no refill" {
  days: List<(Size, Int)> = List.filled_by(20, i => (12, [-10, 10][i % 2]))
  result = forecast(each_hour(220, days), :falls_to(0))
  expect result.ledger.refills() == [] and result.outlook == :not_approaching
}
