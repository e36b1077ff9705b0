// Forecasts from a million readings, of which half are dropouts, each with a level of its own.
import untilempty { Reading, forecast }

const count = 1_000_000
const start = Moment.from_seconds(1_700_000_000)

fn main() -> u8 {
  // The tank uses 1 a minute, and its gauge fails in every odd one.
  readings = List.filled_by(count + 1, i => Reading {
    at: start + 1m * i,
    level: if i % 2 == 1 { -i } else { 2 * count - i },
  })

  named = List.filled_by(count, i => i - count)
  began = Clock.monotonic()
  tank = forecast(readings, :falls_to(0), dropout_levels: named)
  taken = Clock.monotonic() - began
  Console.print("passing over {tank.passed_over.size} readings took {taken}")

  :approaching(times) = tank.outlook else panic("no date was given")
  is_right = tank.passed_over == List.filled_by(count / 2, i => 2 * i + 1)
    and tank.ledger.total_used() == count
    and (times.likely - (start + 2m * count)).abs() < 1s
  if is_right and taken < 20s { 0 } else { 1 }
}
