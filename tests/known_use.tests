// Forecasts tanks whose use is known exactly, so that there's one right answer however they're
// read.
import untilempty { Cycle, Forecast, Reading, forecast }

fn time_at(hour: Int) -> Moment { Moment.epoch() + 1h * hour }

fn likely_time(result: Forecast) -> Moment {
  :approaching(times) = result.outlook else panic("no date was given")
  times.likely
}

test "a slow trend is dated wherever in its swing the history begins and ends" (
  half_swing: List<i8>,
  start: u8,
  extra_hours: u8,
  left: u8,
) {
  // The second half of each cycle undoes the first, apart from 1 an hour.
  uses = half_swing.map(used => Int(used) + 1) + half_swing.map(used => 1 - Int(used))
  if uses.is_empty() { return }
  now = Int(start) + max(3 * uses.size, 130) + Int(extra_hours)
  var levels: List<Int> = [0]
  for hour in 0..now { levels.push(levels[hour] - uses[hour % uses.size]) }
  floor = (levels.min() else 0) - 1 - Int(left)
  readings = List.filled_by(now + 1, hour => Reading { at: time_at(hour), level: levels[hour] })

  var dry = now, level = levels[now]
  while level > floor {
    level -= uses[dry % uses.size]
    dry += 1
  }

  cycle = Cycle(uses.size, 1h)
  result = forecast(readings[Int(start)..], :falls_to(floor), cycle, smallest_refill: 1000)
  expect time_at(dry - 1) < likely_time(result) <= time_at(dry)
}
