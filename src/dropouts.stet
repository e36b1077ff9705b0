// Passes over dropouts, which are readings with a level that the gauge reports when it fails.
import ./ledger { Ledger }
import ./readings { Limit, Reading, acceptable_readings_are_sorted, are_acceptable }

// Returns the index of each dropout, in order.
pub fn find_dropouts(readings: [Reading], levels: [Int]) -> List<Int> {
  claim lists_dropouts(result, readings, levels)
  claim if result.is_empty() { believed_among(readings, levels) == readings }

  named = Set.of(levels)
  var found = List<Int>()
  for i, reading in readings {
    if named.has(reading.level) { found.push(i) }
  }

  found
}

pub fn without_dropouts(readings: [Reading], levels: [Int]) -> List<Reading> {
  claim result == believed_among(readings, levels)

  named = Set.of(levels)
  readings.filter(reading => not named.has(reading.level))
}

// A gauge that fails to 0 reads the same as a tank that's dry. So a reading at or past the limit
// stands, even if it's a dropout, until one that's believed comes after it.
pub fn may_be_at_limit(readings: [Reading], levels: [Int], limit: Limit) -> Bool {
  claim result == is_left_at_limit(readings, levels, limit)

  named = Set.of(levels)
  for reading in reverse readings {
    if limit.headroom(reading.level) <= 0 { return true }
    if not named.has(reading.level) { return false }
  }

  false
}

pub spec fn believed_among(readings: [Reading], levels: [Int]) -> [Reading] {
  readings.filter(reading => not levels.has(reading.level))
}

// These are the indexes of the dropouts and of nothing else, in order.
pub spec fn lists_dropouts(indexes: [Int], readings: [Reading], levels: [Int]) -> Bool {
  (every i in indexes { 0 <= i < readings.size })
    and (every k in 1..indexes.size { indexes[k - 1] < indexes[k] })
    and every i, reading in readings { indexes.has(i) == levels.has(reading.level) }
}

// Some reading is at or past the limit, and there are only dropouts after it.
pub spec fn is_left_at_limit(readings: [Reading], levels: [Int], limit: Limit) -> Bool {
  any i in 0..readings.size {
    limit.is_reached_by(readings[i])
      and every j in i + 1..readings.size { levels.has(readings[j].level) }
  }
}

pub proof fn believed_readings_are_acceptable(readings: [Reading], levels: [Int]) {
  require are_acceptable(readings)
  claim are_acceptable(believed_among(readings, levels))

  if not readings.is_empty() {
    believed_readings_are_acceptable(readings[..readings.size - 1], levels)
  }
}

pub proof fn last_believed_reading_stands(readings: [Reading], levels: [Int], limit: Limit) {
  claim if believed_among(readings, levels).last() is some(last) and limit.is_reached_by(last) {
    is_left_at_limit(readings, levels, limit)
  }

  if not readings.is_empty() {
    last_believed_reading_stands(readings[..readings.size - 1], levels, limit)
  }
}

// No step of use or refill begins or ends at the time of a dropout.
pub spec fn avoids_dropouts(ledger: Ledger, readings: [Reading], levels: [Int]) -> Bool {
  every step in ledger.steps {
    every reading in readings {
      if levels.has(reading.level) { step.from != reading.at and step.to != reading.at }
    }
  }
}

pub proof fn believed_steps_avoid_dropouts(
  ledger: Ledger,
  kept: [Reading],
  readings: [Reading],
  levels: [Int],
  limit: Limit,
) {
  require are_acceptable(readings), ledger.explains(kept, limit)
  require every reading in kept { believed_among(readings, levels).has(reading) }
  claim avoids_dropouts(ledger, readings, levels)

  acceptable_readings_are_sorted(readings)
  prove every reading in kept { readings.has(reading) and not levels.has(reading.level) }
}
