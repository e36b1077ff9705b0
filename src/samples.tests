// Readings for the tests to share.
import time
import zone
import ./readings { Reading }

// Returns a time counted from the midnight that began Monday 4 January 2027 in UTC.
pub fn hour(count: Int) -> Moment { Moment.from_seconds(1_799_020_800) + 1h * count }

pub fn hourly(levels: [Int]) -> List<Reading> {
  List.filled_by(levels.size, i => Reading { at: hour(i), level: levels[i] })
}

// Its clocks go forward at 01:00 UTC on 28 March 2027, and back on 31 October.
pub fn berlin() -> zone.Zone {
  zone.parse_posix("CET-1CEST,M3.5.0,M10.5.0/3") else panic("the rule is valid")
}

pub fn moment(text: Str) -> Moment { time.parse(text) else panic("not a time") }
