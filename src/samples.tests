// Readings for the tests to share.
import time
import zone
import ./ledger { Step }
import ./readings { Reading }

// Returns a time counted from the midnight that began Monday 4 January 2027 in UTC.
pub fn hour(count: Int) -> Moment { Moment.from_seconds(1_799_020_800) + 1h * count }

pub fn hourly(levels: [Int]) -> List<Reading> {
  List.filled_by(levels.size, i => Reading { at: hour(i), level: levels[i] })
}

// Each stretch is a number of minutes, and how far the level rises in each of them.
pub fn each_minute(start: Int, stretches: [(Size, Int)]) -> List<Reading> {
  var readings: List<Reading> = [Reading { at: hour(0), level: start }]
  for gain in stretches.flat_map(((minutes, gain)) => List.filled(minutes, gain)) {
    last = readings[readings.size - 1]
    readings.push(Reading { at: last.at + 1m, level: last.level + gain })
  }

  readings
}

// Its clocks go forward at 01:00 UTC on 28 March 2027, and back on 31 October.
pub fn berlin() -> zone.Zone {
  zone.parse_posix("CET-1CEST,M3.5.0,M10.5.0/3") else panic("the rule is valid")
}

pub fn moment(text: Str) -> Moment { time.parse(text) else panic("not a time") }

// Returns a step for each hour, with these amounts of use.
pub fn hourly_steps(uses: [Int]) -> List<Step> {
  List.filled_by(uses.size, i => Step {
    from: hour(i),
    to: hour(i + 1),
    used: uses[i],
    refilled: 0,
  })
}

// An office uses 10 an hour from 09:00 to 17:00, and nothing otherwise.
pub fn office_use(hours: Size) -> List<Int> {
  List.filled_by(hours, i => if 9 <= i % 24 < 17 { 10 } else { 0 })
}

pub fn is_close(a: F64, b: F64) -> Bool { (a - b).abs() < 1e-6 }

// Returns the hourly readings of a tank that uses these amounts, and ends with `left` in it.
pub fn draining(uses: [Int], left: Int) -> List<Reading> {
  hourly(List.filled_by(uses.size + 1, i => left + uses[i..].sum()))
}
