// Follows one scenario through a plan's refills, until it reaches the limit.
import ./clock { Setting, setting_from, widest_offset }
import ./readings { calendar_end }
import ./scenario { Load, Scenario }
import ./timetable { Delivery, Timetable }
import ./track { Leg, Track }

const last_lap = calendar_end + widest_offset

// A leap skips at most one lap for this many that have passed. Heavy and light use curve so little
// in that time that they stray from a straight line by under a millionth of their allowance.
const laps_per_skip = 1000

// Rounding may put a level this fraction of its room to either side of full.
const tolerance = 1e-12

// What a plan gives every scenario. `headroom` is what was left at the last reading, `from`, and
// `capacity` is what's left at the full level.
pub data Supply { from: Moment, headroom: F64, capacity: F64?, timetable: Timetable }

// Returns when the limit is first reached, or `horizon` if that's sooner. With no refills, it would
// be reached at `unplanned`.
pub fn time_to_limit(
  scenario: Scenario,
  supply: Supply,
  unplanned: Moment,
  horizon: Moment,
) -> Moment {
  claim result == min(final_time(scenario, supply, unplanned), horizon)

  trial = Trial(scenario, supply)
  var run = Run(trial, unplanned)
  while run.has_laps_left(trial) and run.lasts_until < horizon {
    invariant run.final_time(trial) == final_time(scenario, supply, unplanned)
    decreases max((last_lap - run.lap).micros(), 0)

    run = run.further(trial)
  }

  min(run.finish(trial), horizon)
}

// This is the time with no horizon.
pub spec fn final_time(scenario: Scenario, supply: Supply, unplanned: Moment) -> Moment {
  claim result >= unplanned

  trial = Trial(scenario, supply)
  Run(trial, unplanned).final_time(trial)
}

spec fn Run.final_time(self, trial: Trial) -> Moment {
  claim result >= @lasts_until
  decreases max((last_lap - @lap).micros(), 0)

  if @has_laps_left(trial) { @further(trial).final_time(trial) } else { @finish(trial) }
}

type Trial { supply: read Supply, load: Load, track: Track }

fn Trial.new(scenario: Scenario, supply: Supply) -> Trial {
  Trial { supply, load: scenario.load, track: Track(scenario.pattern) }
}

// Refills are added up exactly, or a leap would round differently from the laps that it skips.
data Room { base: F64, added: i128 = 0 }

fn Room.total(self) -> F64 { @base + F64(@added) }

// No pattern uses as much by the year 9999 as an i128 holds.
fn Room.plus(self, amount: i128, count: Int = 1) -> Room {
  added = amount.checked_mul(count)?.checked_add(@added) else i128.max_value()
  Room { ..self, added }
}

fn Room.at_most(self, most: F64) -> Room {
  if most < @total() { Room { base: most } } else { self }
}

type Run {
  // How much may be used in all, from the last reading on.
  room: Room,
  now: Leg,

  // The room lasts at least this long. It's only brought up to date when that isn't long enough.
  lasts_until: Moment,
  ahead: Leg,

  // The limit was reached at `lasts_until`, so later refills don't count.
  is_dry: Bool = false,

  // This many of the booked refills have come, and the clock shows `lap` as the next lap begins.
  received: Size = 0,
  lap: Moment,
  setting: Setting,
}

fn Run.new(trial: Trial, unplanned: Moment) -> Run {
  supply = trial.supply
  start = trial.track.leg_from(supply.from)
  Run {
    room: Room { base: supply.headroom },
    now: start,
    lasts_until: unplanned,
    ahead: start,
    lap: supply.timetable.start,
    setting: setting_from(supply.from, supply.timetable.cycle),
  }
}

fn Run.finish(self, trial: Trial) -> Moment {
  claim result >= @lasts_until

  var run = self
  run.receive_booked(calendar_end, trial)
  run.look_ahead(trial)
  run.lasts_until
}

fn Run.has_laps_left(self, trial: Trial) -> Bool {
  not @is_dry and @lap < last_lap and not trial.supply.timetable.repeats.is_empty()
}

// Goes round one lap, and then leaps over as many more as are sure to be like it.
fn Run.further(self, trial: Trial) -> Run {
  claim result.lasts_until >= @lasts_until
  claim result.lap >= @lap + trial.supply.timetable.cycle.length()

  timetable = trial.supply.timetable
  passed = (@lap - timetable.start) / timetable.cycle.length()

  // A leap goes round one lap before those that it skips, and two after them.
  var skipped = min(@quiet_laps(timetable) - 3, passed / laps_per_skip)
  var run = self
  lap = run.go_round(trial)
  while skipped >= 1 and not run.is_dry and run.received == @received {
    decreases max(skipped, 0)

    if run.after_leap(skipped, lap, trial) is some(landed) { return landed }
    skipped /= 2
  }

  run
}

// Returns how many laps lie ahead with no clock change in them or just before.
fn Run.quiet_laps(self, timetable: Timetable) -> Int {
  claim -(1 << 60) <= result

  (from, length) = (@lap - @setting.ahead, timetable.cycle.length())
  if from - length < @setting.from { return 0 }
  (@setting.until - 1us - from) / length
}

// Supposes that the deliveries that counted in the last lap do so in the next ones. Each lap then
// gains or loses the same, until the tank is full. So if a later lap goes the same way, and doesn't
// run dry, that's true of those in between. Otherwise this returns none. So it does if a booked
// refill comes first, but one that's too late has no say in which leaps are made.
fn Run.after_leap(self, skipped: Int, last: Lap, trial: Trial) -> Run? {
  require skipped >= 1
  claim if result is some(landed) { @lasts_until <= landed.lasts_until and @lap <= landed.lap }

  length = trial.supply.timetable.cycle.length()
  wait = length * skipped + length
  booked = trial.supply.timetable.booked.get(@received)?.at else calendar_end
  if booked <= @lap + wait - @setting.ahead { return none }
  var run = Run { ..self, lap: @lap + wait }
  run.room = run.room.plus(last.counted.sum(delivery => i128(delivery.amount)), skipped)

  // Whatever would have overflowed on the way is lost in one lap.
  for delivery in last.counted {
    most = run.room_if_full(delivery.at + wait, trial)
    run.room = run.room.plus(delivery.amount).at_most(most)
  }

  later = run.go_round(trial)
  is_alike = run.received == @received
    and later.counted == last.counted.map(delivery => delivery.later_by(wait + length))

  // If growth has put an end to overflows, it matters just when the last one was.
  has_turned = last.least_spare < -tolerance and later.least_spare > tolerance
  if is_alike and not has_turned and not run.is_dry { run } else { none }
}

// The deliveries of a lap's repeats that counted, and the least that any of them left to spare.
data Lap { counted: List<Delivery> = [], least_spare: F64 = F64.infinity() }

// Receives one lap's repeats, and the booked refills that come before them.
fn Run.go_round(edit self, trial: Trial) -> Lap {
  claim old @lasts_until <= @lasts_until
  claim @lap == old @lap + trial.supply.timetable.cycle.length()

  timetable = trial.supply.timetable
  var lap = Lap {}
  for repeat in timetable.repeats {
    shown = @lap + repeat.phase
    at = @setting.first_showing(shown, timetable.cycle)
    @receive_booked(at, trial)
    delivery = Delivery { at, amount: repeat.amount_at(at, shown) }
    spare = @receive(delivery, trial) else continue
    lap.counted.push(delivery)
    lap.least_spare = min(lap.least_spare, spare)
  }

  @lap += timetable.cycle.length()
  lap
}

fn Run.receive_booked(edit self, before: Moment, trial: Trial) {
  claim old @lasts_until <= @lasts_until

  booked = trial.supply.timetable.booked
  for next in @received..booked.size {
    if booked[next].at >= before { return }
    _ = @receive(booked[next], trial)
    @received = next + 1
  }
}

fn Run.look_ahead(edit self, trial: Trial) {
  claim old @lasts_until <= @lasts_until

  reached = trial.track.time_to_use(trial.load.milestone(@room.total()), edit @ahead)
  @lasts_until = max(@lasts_until, reached)
}

// Returns how much more would have fit, as a fraction of the room, which is negative if it
// overflows. Returns none if it doesn't count, because it's too late or the level is already beyond
// full.
fn Run.receive(edit self, delivery: Delivery, trial: Trial) -> F64? {
  claim old @lasts_until <= @lasts_until

  if @is_dry { return none }
  if delivery.at > @lasts_until { @look_ahead(trial) }
  @is_dry = delivery.at > @lasts_until
  if @is_dry or delivery.amount == 0 { return none }

  (wanted, most) = (@room.plus(delivery.amount), @room_if_full(delivery.at, trial))
  if most < @room.total() * (1.0 - tolerance) { return none }
  if most > @room.total() { @room = wanted.at_most(most) }
  most / wanted.total() - 1.0
}

fn Run.room_if_full(edit self, at: Moment, trial: Trial) -> F64 {
  capacity = trial.supply.capacity else return F64.infinity()
  trial.load.room_if_full(trial.track.used_by(at, edit @now), capacity)
}
