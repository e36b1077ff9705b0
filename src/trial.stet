// Follows one scenario through a plan's refills, until it reaches the limit.
import ./clock { Setting, setting_from }
import ./readings { calendar_end }
import ./scenario { Load, Scenario }
import ./timetable { Delivery, Timetable }
import ./track { Leg, Track }

// No clock is this far ahead of UTC.
const last_lap = calendar_end + 8 * 24h

// What a plan gives every scenario. `headroom` is what was left at the last reading, `from`, and
// `capacity` is what's left at the full level.
pub data Supply { from: Moment, headroom: F64, capacity: F64?, timetable: Timetable }

// Returns when the limit is first reached, or else the end of the calendar. With no refills, that
// would be at `unplanned`.
pub fn time_to_limit(scenario: Scenario, supply: Supply, unplanned: Moment) -> Moment {
  claim result >= unplanned

  trial = Trial { supply, load: scenario.load, track: Track(scenario.pattern) }
  start = trial.track.leg_from(supply.from)
  var run = Run {
    room: supply.headroom,
    now: start,
    lasts_until: unplanned,
    ahead: start,
    lap: supply.timetable.start,
    setting: setting_from(supply.from, supply.timetable.cycle),
  }

  while not supply.timetable.repeats.is_empty() and not run.is_over() {
    decreases max((last_lap - run.lap).micros(), 0)

    run.go_round(trial)
  }

  run.receive_booked(calendar_end, trial)
  run.look_ahead(trial)
  run.lasts_until
}

type Trial { supply: read Supply, load: Load, track: Track }

type Run {
  // How much may be used in all, from the last reading on.
  room: F64,
  now: Leg,

  // The room lasts at least this long. It's only brought up to date when that isn't long enough.
  lasts_until: Moment,
  ahead: Leg,

  // The limit was reached at `lasts_until`, so later refills don't count.
  is_dry: Bool = false,

  // This many of the booked refills have come, and the clock shows `lap` as the next lap begins.
  received: Size = 0,
  lap: Moment,
  setting: Setting,
}

fn Run.is_over(self) -> Bool { @is_dry or @lasts_until >= calendar_end or @lap >= last_lap }

// Receives one lap's repeats, and the booked refills that come before them.
fn Run.go_round(edit self, trial: Trial) {
  claim old @lasts_until <= @lasts_until
  claim @lap == old @lap + trial.supply.timetable.cycle.length()

  timetable = trial.supply.timetable
  for repeat in timetable.repeats {
    shown = @lap + repeat.phase
    at = @setting.first_showing(shown, timetable.cycle)
    @receive_booked(at, trial)
    @receive(Delivery { at, amount: repeat.amount_at(at, shown) }, trial)
  }

  @lap += timetable.cycle.length()
}

fn Run.receive_booked(edit self, before: Moment, trial: Trial) {
  claim old @lasts_until <= @lasts_until

  booked = trial.supply.timetable.booked
  for next in @received..booked.size {
    if booked[next].at >= before { return }
    @receive(booked[next], trial)
    @received = next + 1
  }
}

fn Run.look_ahead(edit self, trial: Trial) {
  claim old @lasts_until <= @lasts_until

  reached = trial.track.time_to_use(trial.load.milestone(@room), edit @ahead)
  @lasts_until = max(@lasts_until, reached)
}

fn Run.receive(edit self, delivery: Delivery, trial: Trial) {
  claim old @lasts_until <= @lasts_until

  if @is_dry { return }
  if delivery.at > @lasts_until { @look_ahead(trial) }
  @is_dry = delivery.at > @lasts_until
  if @is_dry { return }

  // A level that's already beyond full stays there.
  @room = max(@room, min(@room + F64(delivery.amount), @room_if_full(delivery.at, trial)))
}

fn Run.room_if_full(edit self, at: Moment, trial: Trial) -> F64 {
  capacity = trial.supply.capacity else return F64.infinity()
  trial.load.room_if_full(trial.track.used_by(at, edit @now), capacity)
}
