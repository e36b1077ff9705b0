// Puts a plan's refills in the order that they come.
import ./clock { latest_shown, setting_from, shown_at }
import ./cycle { Cycle }
import ./plan { Refill }

pub data Delivery { at: Moment, amount: Int }

pub fn Delivery.later_by(self, wait: Duration) -> Delivery { Delivery { ..self, at: @at + wait } }

// It comes `phase` into each lap, once its first delivery has come, when the clock showed
// `first_shown`.
pub data Repeat { phase: Duration, first: Delivery, first_shown: Moment }

// Returns what it brings in a lap, which is nothing until it has begun.
pub fn Repeat.amount_at(self, at: Moment, shown: Moment) -> Int {
  if shown > @first_shown and at >= @first.at { @first.amount } else { 0 }
}

// Time is cut into laps of one cycle by the cycle's clock, which showed `start` as the first began.
// `booked` has the refills that come once, and the first delivery of each repeat.
pub data Timetable { cycle: Cycle, start: Moment, booked: List<Delivery>, repeats: List<Repeat> }

// A repeat that began by `from` is taken up after that.
pub fn Timetable.new(refills: [Refill], from: Moment, cycle: Cycle) -> Timetable {
  claim every at: Moment {
    if from <= at and refills.all(refill => refill.at > at) { not result.has_any_by(at) }
  }

  start = latest_shown(from, cycle)
  var booked = List<Delivery>(), repeats = List<Repeat>()
  for refill in refills {
    if refill.repeats {
      repeat = repeat_of(refill, from, start, cycle)
      booked.push(repeat.first)
      repeats.push(repeat)
    } else {
      booked.push(Delivery { at: refill.at, amount: refill.amount })
    }
  }

  booked.sort_by(delivery => delivery.at)
  repeats.sort_by(repeat => repeat.phase)
  Timetable { cycle, start, booked, repeats }
}

fn repeat_of(refill: Refill, from: Moment, start: Moment, cycle: Cycle) -> Repeat {
  shown = shown_at(refill.at, cycle)
  phase = cycle.length() - 1us * (start - shown).micros().floor_mod(cycle.length().micros())
  if refill.at > from {
    return Repeat {
      phase,
      first: Delivery { at: refill.at, amount: refill.amount },
      first_shown: shown,
    }
  }

  var setting = setting_from(from, cycle)
  at = setting.first_showing(start + phase, cycle)
  Repeat { phase, first: Delivery { at, amount: refill.amount }, first_shown: start + phase }
}

pub fn Timetable.has_any_by(self, at: Moment) -> Bool { @booked.any(delivery => delivery.at <= at) }
