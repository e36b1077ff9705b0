// Converts between moments and what a cycle's clock shows. That's given as the moment at which a
// clock in UTC would show the same.
import ./cycle { Cycle }
import ./readings { calendar_end }

// No clock is this far from UTC.
pub const widest_offset = 8 * 24h

// The clock is this far ahead of UTC, and doesn't change, between these two moments.
pub data Setting { from: Moment, until: Moment, ahead: Duration }

pub fn setting_from(from: Moment, cycle: Cycle) -> Setting {
  claim result.from == from and (from < result.until or from >= calendar_end)

  Setting { from, until: cycle.steady_until(from, calendar_end), ahead: cycle.ahead_at(from) }
}

pub fn shown_at(at: Moment, cycle: Cycle) -> Moment { at + cycle.ahead_at(at) }

// Returns the latest time that the clock has shown, which is still to come again if it was set
// back.
pub fn latest_shown(at: Moment, cycle: Cycle) -> Moment {
  change = cycle.last_change_by(at) else return shown_at(at, cycle)
  max(shown_at(at, cycle), shown_at(change - 1us, cycle))
}

// Returns when the clock first shows this time or a later one, and moves the setting on to then.
pub fn Setting.first_showing(edit self, shown: Moment, cycle: Cycle) -> Moment {
  while @until < calendar_end and shown - @ahead >= @until {
    decreases (calendar_end - @until).micros()

    self = setting_from(@until, cycle)
  }

  max(shown - @ahead, @from)
}

// Returns when the clock shows the same time, this many cycles later or earlier.
pub fn cycles_later(at: Moment, count: Int, cycle: Cycle) -> Moment {
  shown = shown_at(at, cycle) + cycle.length() * count
  var setting = setting_from(shown - widest_offset, cycle)
  setting.first_showing(shown, cycle)
}
