// Follows one scenario through a plan's refills, until it reaches the limit.
import ./scenario { Load, Scenario }
import ./timetable { Delivery, Timetable }
import ./track { Leg, Track }

// What a plan gives every scenario. `headroom` is what was left at the last reading, `from`.
pub data Supply { from: Moment, headroom: F64, timetable: Timetable }

// Returns when the limit is first reached, or else the end of the calendar. With no refills, that
// would be at `unplanned`.
pub fn time_to_limit(scenario: Scenario, supply: Supply, unplanned: Moment) -> Moment {
  claim result >= unplanned

  trial = Trial { supply, load: scenario.load, track: Track(scenario.pattern) }
  var run = Run {
    room: supply.headroom,
    lasts_until: unplanned,
    ahead: trial.track.leg_from(supply.from),
  }

  for delivery in supply.timetable.booked { run.receive(delivery, trial) }

  run.look_ahead(trial)
  run.lasts_until
}

type Trial { supply: read Supply, load: Load, track: Track }

type Run {
  // How much may be used in all, from the last reading on.
  room: F64,

  // The room lasts at least this long. It's only brought up to date when that isn't long enough.
  lasts_until: Moment,
  ahead: Leg,

  // The limit was reached at `lasts_until`, so later refills don't count.
  is_dry: Bool = false,
}

fn Run.look_ahead(edit self, trial: Trial) {
  claim old @lasts_until <= @lasts_until

  reached = trial.track.time_to_use(trial.load.milestone(@room), edit @ahead)
  @lasts_until = max(@lasts_until, reached)
}

fn Run.receive(edit self, delivery: Delivery, trial: Trial) {
  claim old @lasts_until <= @lasts_until

  if @is_dry { return }
  if delivery.at > @lasts_until { @look_ahead(trial) }
  @is_dry = delivery.at > @lasts_until
  if not @is_dry { @room += F64(delivery.amount) }
}
