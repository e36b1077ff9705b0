// Picks out the steps that show how fast the level is used, and measures them.
import ./ledger { Step }
import ./readings { Limit, Reading, widest_move }

// A refill hides whatever was used around it, and a tank that's already empty can't show how much
// was wanted, so counting either as a time of no use would make the forecast late. A step that ends
// at the limit may have been spent mostly empty too, so it only counts if it kept up the pace.
pub fn ordinary_steps(steps: [Step], readings: [Reading], limit: Limit) -> List<Step> {
  require steps.size == max(readings.size - 1, 0)
  proved require are_chained(steps)
  claim result == ordinary_among(steps, readings, limit)
  claim every step in result { steps.has(step) and step.refilled <= 0 }
  claim are_in_order(result)

  usual = use_with_room(steps, readings, limit)
  var ordinary = List<Step>()
  for i, step in steps {
    invariant ordinary == keeping_up(steps[..i], readings, limit, usual.used, usual.micros)
    invariant are_in_order(ordinary)
      and every earlier in ordinary { i > 0 and earlier.to <= steps[i - 1].to }

    had_room = limit.headroom(readings[i].level) > 0
    stood_empty = limit.headroom(readings[i + 1].level) <= 0 and is_slower(step, usual)
    if had_room and not stood_empty and not step.is_refill() and step.from < step.to {
      ordinary.push(step)
    }
  }

  ordinary
}

// Leaves out the time between the steps, such as refills, when use couldn't be seen.
pub fn time_watched(steps: [Step]) -> Duration {
  proved require are_in_order(steps)
  claim 0 <= result.micros() <= micros_spanned(steps)
  claim result.micros() == steps.sum(step => (step.to - step.from).micros())

  var watched = 0s
  for step in steps { watched += step.to - step.from }

  watched
}

internal fn hours(length: Duration) -> F64 { length.float_seconds() / 3600.0 }

internal fn hours_in(steps: [Step]) -> F64 { steps.sum(step => hours(step.to - step.from)) }

internal fn used_in(steps: [Step]) -> F64 { F64(steps.sum(step => step.used)) }

pub fn average_pace(steps: [Step]) -> F64 { used_in(steps) / hours_in(steps) }

// Counts the gaps between ordinary steps. Each is a refill, or time at the limit, or both.
pub fn gaps_in(steps: [Step]) -> Int {
  var count = 0
  for i in 1..steps.size {
    if steps[i - 1].to < steps[i].from { count += 1 }
  }

  count
}

pub spec fn micros_spanned(steps: [Step]) -> Int {
  last = steps.last() else return 0
  (last.to - steps[0].from).micros()
}

data Total { used: i128, micros: Int }

// Adds up the steps of use that begin and end short of the limit.
fn use_with_room(steps: [Step], readings: [Reading], limit: Limit) -> Total {
  require steps.size == max(readings.size - 1, 0)
  proved require are_chained(steps)
  claim result.used == with_room(steps, readings, limit).sum(step => step.used)
  claim result.micros == with_room(steps, readings, limit).sum(step => micros_in(step))
  claim 0 <= result.micros <= 1 << 60

  var used: i128 = 0, micros = 0
  for i, step in steps {
    invariant -widest_move * i <= used <= widest_move * i
    invariant 0 <= micros <= if i == 0 { 0 } else { (steps[i - 1].to - steps[0].from).micros() }

    has_room = limit.headroom(readings[i].level) > 0 and limit.headroom(readings[i + 1].level) > 0
    if has_room and not step.is_refill() {
      used += step.used
      micros += step.micros()
    }
  }

  Total { used, micros }
}

fn is_slower(step: Step, usual: Total) -> Bool {
  require 0 <= usual.micros <= 1 << 60
  claim result == (usual.used > 0 and step.used * usual.micros < usual.used * micros_in(step))

  // It divides, since the product of the total use and a time may not fit.
  usual.used > 0 and (step.used * usual.micros).floor_div(usual.used) < step.micros()
}

// The steps that take some time, aren't refills, and begin short of the limit. One that ends at or
// past it also has to be as fast as the average of those that don't.
pub spec fn ordinary_among(steps: [Step], readings: [Reading], limit: Limit) -> [Step] {
  usual = with_room(steps, readings, limit)
  (used, micros) = (usual.sum(step => step.used), usual.sum(step => micros_in(step)))
  keeping_up(steps, readings, limit, used, micros)
}

spec fn keeping_up(
  steps: [Step],
  readings: [Reading],
  limit: Limit,
  used: Int,
  micros: Int,
) -> [Step] {
  last = steps.last() else return []
  earlier = keeping_up(steps[..steps.size - 1], readings, limit, used, micros)
  fell_behind = used > 0 and last.used * micros < used * micros_in(last)
  counts = is_short(readings, steps.size - 1, limit)
    and (is_short(readings, steps.size, limit) or not fell_behind)
  if counts and last.refilled <= 0 and last.from < last.to { earlier + [last] } else { earlier }
}

spec fn with_room(steps: [Step], readings: [Reading], limit: Limit) -> [Step] {
  last = steps.last() else return []
  earlier = with_room(steps[..steps.size - 1], readings, limit)
  has_room = is_short(readings, steps.size - 1, limit) and is_short(readings, steps.size, limit)
  if has_room and last.refilled <= 0 { earlier + [last] } else { earlier }
}

spec fn is_short(readings: [Reading], index: Int, limit: Limit) -> Bool {
  readings.get(index) is some(reading) and not limit.is_reached_by(reading)
}

spec fn micros_in(step: Step) -> Int { (step.to - step.from).micros() }

// Each step begins where the one before it ended, as in a ledger.
pub spec fn are_chained(steps: [Step]) -> Bool {
  every i, step in steps {
    step.from <= step.to and (i == 0 or steps[i - 1].to == step.from)
  }
}

// Each step takes some time, and ends by the time that any later one begins.
pub spec fn are_in_order(steps: [Step]) -> Bool {
  every j, step in steps {
    step.from < step.to and every i in 0..j { steps[i].to <= step.from }
  }
}
