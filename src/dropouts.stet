// Passes over dropouts, which are readings with a level that the gauge reports when it fails.
import ./readings { Limit, Reading }

// Returns the index of each dropout, in order.
pub fn find_dropouts(readings: [Reading], levels: [Int]) -> List<Int> {
  named = Set.of(levels)
  var found = List<Int>()
  for i, reading in readings {
    if named.has(reading.level) { found.push(i) }
  }

  found
}

pub fn without_dropouts(readings: [Reading], levels: [Int]) -> List<Reading> {
  named = Set.of(levels)
  readings.filter(reading => not named.has(reading.level))
}

// A gauge that fails to 0 reads the same as a tank that's dry. So a reading at or past the limit
// stands, even if it's a dropout, until one that's believed comes after it.
pub fn may_be_at_limit(readings: [Reading], levels: [Int], limit: Limit) -> Bool {
  named = Set.of(levels)
  for reading in reverse readings {
    if limit.headroom(reading.level) <= 0 { return true }
    if not named.has(reading.level) { return false }
  }

  false
}
