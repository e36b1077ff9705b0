// Readings for the tests to share.
import ./readings { Reading }

// Returns a time counted from the midnight that began Monday 4 January 2027 in UTC.
pub fn hour(count: Int) -> Moment { Moment.from_seconds(1_799_020_800) + 1h * count }

pub fn hourly(levels: [Int]) -> List<Reading> {
  List.filled_by(levels.size, i => Reading { at: hour(i), level: levels[i] })
}
