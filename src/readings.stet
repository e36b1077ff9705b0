// What goes in: timed readings of a level, and the limit that use brings it toward.

// Time zones are only defined for the years 0 to 9999, so readings and forecasts stay within them.
pub const calendar_start = Moment.from_seconds(-62_167_219_200)
pub const calendar_end = Moment.from_seconds(253_402_300_800)

pub data Reading { at: Moment, level: Int }

// How far one level is from another, which may not fit in an Int. No list is long enough for a sum
// of these to overflow.
pub type Amount = i128 where -widest_move <= it <= widest_move
pub const widest_move: i128 = (1 << 64) - 1

// A tank's level falls to its limit, and a disk's rises to it.
pub type Limit = falls_to(Int) | rises_to(Int)

// Returns how much can be used before the limit is reached. It's negative past the limit.
pub fn Limit.headroom(self, level: Int) -> Amount {
  match self {
    :falls_to(floor) => i128(level) - i128(floor)
    :rises_to(ceiling) => i128(ceiling) - i128(level)
  }
}

pub table Flaw     | complaint: Str {
  outside_calendar | "is outside the years 0 to 9999"
  out_of_order     | "is earlier than the one before it"
  conflicting      | "has the same time as the one before it, but another level"
}

// The first reading that was refused. Its index counts from 0.
pub data BadReading { index: Int, flaw: Flaw }

pub BadReading is Shown {
  fn text(self) -> Text { "the reading at index {@index} {@flaw.complaint}" }
}

// Refuses readings that aren't oldest first. They aren't sorted instead, because if a clock was set
// back, sorting would shuffle two runs of readings together and make up refills.
pub fn check_readings(readings: [Reading]) fails BadReading {
  claim succeeds == are_acceptable(readings)
  claim if fails refusal { refusal.is_first_fault_in(readings) }

  for index, reading in readings {
    if not (calendar_start <= reading.at < calendar_end) {
      fail BadReading { index, flaw: :outside_calendar }
    }

    if index == 0 { continue }
    previous = readings[index - 1]
    if reading.at < previous.at { fail BadReading { index, flaw: :out_of_order } }
    if reading.at == previous.at and reading.level != previous.level {
      fail BadReading { index, flaw: :conflicting }
    }
  }
}

pub spec fn are_acceptable(readings: [Reading]) -> Bool {
  every i, reading in readings {
    calendar_start <= reading.at < calendar_end
      and (i == 0 or readings[i - 1].at < reading.at or readings[i - 1] == reading)
  }
}

pub proof fn acceptable_readings_are_sorted(readings: [Reading]) {
  require are_acceptable(readings)
  claim every j, later in readings {
    every i in 0..j { readings[i].at < later.at or readings[i] == later }
  }

  if not readings.is_empty() {
    acceptable_readings_are_sorted(readings[..readings.size - 1])
  }
}

// Nothing is wrong before the reading that's named, and that one has the flaw that's named.
pub spec fn BadReading.is_first_fault_in(self, readings: [Reading]) -> Bool {
  if not (0 <= @index < readings.size and are_acceptable(readings[..@index])) { return false }
  reading = readings[@index]
  if reading.at < calendar_start or reading.at >= calendar_end { return @flaw is :outside_calendar }
  previous = readings[..@index].last() else return false
  match @flaw {
    :outside_calendar => false
    :out_of_order => reading.at < previous.at
    :conflicting => reading.at == previous.at and reading.level != previous.level
  }
}

pub spec fn Limit.is_reached_by(self, reading: Reading) -> Bool {
  match self {
    :falls_to(floor) => reading.level <= floor
    :rises_to(ceiling) => reading.level >= ceiling
  }
}

pub spec fn Limit.distance_from(self, reading: Reading) -> Int {
  match self {
    :falls_to(floor) => reading.level - floor
    :rises_to(ceiling) => ceiling - reading.level
  }
}
