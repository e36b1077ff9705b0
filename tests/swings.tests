// Forecasts tanks that swing up and down regularly, and may be losing a little too.
import untilempty { Forecast, Reading, forecast }
import ../src/samples { hour }

fn minute(count: Int) -> Moment { hour(0) + 1m * count }

fn read_until(last: Int, level_at: fn(Int) -> Int) -> Forecast {
  readings = List.filled_by(last + 1, m => Reading { at: minute(m), level: level_at(m) })
  forecast(readings, :falls_to(0))
}

test "a quick swing doesn't slow a trend" {
  last = each(10_080, 10_085, 10_090)
  :approaching(times) =
    read_until(last, m => 700 - 10 * (m % 20 - 10).abs() - m / 60).outlook else panic("no date")
  expect 300h <= times.early - minute(last) <= 432h
  expect 400h <= times.likely - minute(last) <= 540h
}

test "a quick swing doesn't hide a trend" {
  tank = read_until(10_090, m => 700 - 10 * (m % 20 - 10).abs() - m / 120)
  expect tank.outlook is :approaching(times) and 750h <= times.early - minute(10_090) <= 1032h
}

test "a quick swing doesn't make a trend" {
  tank = read_until(each(10_080, 10_085, 10_090), m => 100 + 10 * (m % 20 - 10).abs())
  expect tank.ledger.refills() == [] and tank.outlook == :not_approaching
}

test "the last rise of a quick swing isn't a refill" {
  tank = read_until(10_090, m => 200 - 10 * (m % 20 - 10).abs())
  expect tank.ledger.refills() == [] and tank.outlook == :not_approaching
}

test "a swing that doesn't divide the day hides no trend" {
  tank = read_until(10_075, m => 700 - 4 * (m % 50 - 25).abs() - m / 60)
  expect tank.outlook is :approaching(times) and 300h <= times.early - minute(10_075) <= 432h
}
