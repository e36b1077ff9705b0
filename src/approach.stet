// Says which levels have to get a date. It's only for claims, and the forecast also dates others.
import ./changes { has_turned_away, is_recent, keeps_recent }
import ./cycle { Cycle }
import ./ledger { Step }
import ./ordinary { are_in_order }
import ./times { is_within_calendar }
import ./trend { is_at_farthest, is_at_nearest, net_use, outruns_every_retreat }

// The use in the last three cycles is over three times as much as the level ever eased back, over
// any run of steps. An empty run counts, so that use is positive.
pub spec fn is_plainly_approaching(steps: [Step], cycle: Cycle) -> Bool {
  steps.size >= 2 and every to in 0..=steps.size {
    every from in 0..=to { recent_use(steps, cycle) > -3 * net_use(steps[from..to]) }
  }
}

pub spec fn recent_use(steps: [Step], cycle: Cycle) -> Int {
  steps.sum(step => if is_recent(step, steps, cycle) { step.used } else { 0 })
}

// The level has paused, but was plainly approaching a limit that's in reach.
pub spec fn is_paused_approach(steps: [Step], cycle: Cycle, headroom: Int, from: Moment) -> Bool {
  ends_in_pause(steps, cycle)
    and not has_turned_away(steps, cycle)
    and has_limit_in_reach(before_stillness(steps), cycle, headroom, from)
}

// The level came nearer its limit than ever, and has since been exactly still for a cycle or more,
// but has been seen to be for under 14 days or three cycles.
pub spec fn ends_in_pause(steps: [Step], cycle: Cycle) -> Bool {
  first = steps.get(before_stillness(steps).size) else return false
  seen = steps[before_stillness(steps).size..].sum(step => (step.to - step.from).micros())
  is_at_nearest(before_stillness(steps))
    and cycle.length().micros() <= (steps[steps.size - 1].to - first.from).micros()
    and seen < max(336h.micros(), 3 * cycle.length().micros())
}

pub spec fn before_stillness(steps: [Step]) -> [Step] {
  claim result.size <= steps.size and result == steps[..result.size]
  claim every i in result.size..steps.size { steps[i].used == 0 }
  claim result.is_empty() or steps[result.size - 1].used != 0

  last = steps.last() else return []
  if last.used == 0 { before_stillness(steps[..steps.size - 1]) } else { steps }
}

pub spec fn has_limit_in_reach(steps: [Step], cycle: Cycle, headroom: Int, from: Moment) -> Bool {
  headroom > 0
    and is_plainly_approaching(steps, cycle)
    and is_within_calendar(2 * headroom, recent_use(steps, cycle), steps, from)
}

// A level that has paused is still nearer its limit than it was before its recent use.
pub proof fn pausing_gives_nothing_back(steps: [Step], cycle: Cycle) {
  require are_in_order(steps)
  claim if is_plainly_approaching(before_stillness(steps), cycle) { not is_at_farthest(steps) }

  before = before_stillness(steps)
  forgetting_keeps_an_approach(before, before, cycle)
}

// That takes in every level that has never eased back, and was used in the last three cycles.
pub proof fn any_recent_use_is_an_approach(steps: [Step], cycle: Cycle) {
  require steps.size >= 2, steps.all(step => step.used >= 0)
  require steps.any(step => step.used > 0 and is_recent(step, steps, cycle))
  claim is_plainly_approaching(steps, cycle)
}

// However much is forgotten, what's kept has over two thirds of the recent use.
pub proof fn forgetting_keeps_an_approach(steps: [Step], kept: [Step], cycle: Cycle) {
  require are_in_order(steps), keeps_recent(steps, kept, cycle)
  claim if is_plainly_approaching(steps, cycle) {
    3 * net_use(kept) > 2 * recent_use(steps, cycle) > 0 and outruns_every_retreat(kept)
  }

  if not is_plainly_approaching(steps, cycle) { return }
  forgotten = steps.size - kept.size
  first = steps.find_where(step => is_recent(step, steps, cycle)) else steps.size

  // The steps are in order, so the recent ones are all of those from `first` on.
  prove every i, step in steps { is_recent(step, steps, cycle) == (i >= first) }
  prove steps[first..].sum(step => if is_recent(step, steps, cycle) { step.used } else { 0 })
    == net_use(steps[first..])

  // What's kept is the recent steps and one run before them, which can't undo a third of their use.
  prove net_use(kept) == net_use(steps[forgotten..first]) + net_use(steps[first..])
  prove net_use(steps[0..0]) == 0
  prove every to in 0..=kept.size {
    every from in 0..=to {
      net_use(kept[from..to]) == net_use(steps[forgotten + from..forgotten + to])
        and recent_use(steps, cycle) > -3 * net_use(steps[forgotten + from..forgotten + to])
    }
  }
}

// A limit that's in reach at half the recent use is in reach at the pace of the steps that are
// kept.
pub proof fn forgetting_keeps_it_in_reach(
  steps: [Step],
  kept: [Step],
  cycle: Cycle,
  headroom: Int,
  from: Moment,
) {
  require are_in_order(steps), keeps_recent(steps, kept, cycle)
  claim if is_plainly_approaching(steps, cycle)
      and headroom > 0
      and is_within_calendar(2 * headroom, recent_use(steps, cycle), steps, from) {
    is_within_calendar(headroom, net_use(kept), kept, from)
  }

  forgetting_keeps_an_approach(steps, kept, cycle)
}
