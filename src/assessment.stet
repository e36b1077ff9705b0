// Decides which part of a history to go by, and what it says will happen.
import ./approach {
  forgetting_keeps_an_approach, forgetting_keeps_it_in_reach, is_paused_approach,
  is_plainly_approaching, recent_use,
}
import ./changes { forget_old_habits, has_turned_away }
import ./cycle { Cycle }
import ./ledger { Step }
import ./ordinary { are_in_order }
import ./outlook { Projection, project }
import ./pattern { Pattern, learn }
import ./pause { pauses_in }
import ./readings { Amount }
import ./times { is_within_calendar }
import ./trend { is_at_farthest, later_steps_are_at_farthest, no_use_is_at_farthest }

// There's no pattern if there were too few steps to learn from.
pub data Assessment { pattern: Pattern?, projection: Projection }

// Projects the latest habit among the ordinary steps, and allows for any habit that has paused.
// The last reading was taken `at`, and left this much headroom.
pub fn assess(take steps: List<Step>, cycle: Cycle, at: Moment, headroom: Amount) -> Assessment {
  proved require are_in_order(steps), steps.all(step => step.refilled <= 0)
  claim (result.pattern is none) == (steps.size < 2)
  claim (result.projection.outlook is :reached) == (headroom <= 0)
  claim (result.projection.outlook is :too_few_readings) == (headroom > 0 and steps.size < 2)
  claim if result.projection.outlook is :approaching(times) {
    at <= times.early and not is_at_farthest(steps) and not has_turned_away(steps, cycle)
  }

  claim if headroom > 0 and is_plainly_approaching(steps, cycle) {
    result.projection.outlook is :approaching(_)
      or (result.projection.outlook is :too_distant
        and not is_within_calendar(2 * headroom, recent_use(steps, cycle), steps, at))
  }

  claim if is_paused_approach(steps, cycle, headroom, at) {
    result.projection.outlook is :approaching(_)
  }

  pauses = pauses_in(steps, cycle, at, headroom)

  // A pause isn't a new habit, so the one before it is kept.
  spec all = steps
  var kept = steps
  if pauses.ongoing.first() is some(pause) {
    kept.remove_range(0, pause.forgotten)
  } else {
    forget_old_habits(edit kept, cycle)
  }

  // If the level has moved away, it's at its farthest in the steps that are kept, too.
  proof later_steps_are_at_farthest(all, all.size - kept.size)
  proof no_use_is_at_farthest(kept)

  // If it's approaching, they still show that.
  proof forgetting_keeps_an_approach(all, kept, cycle)
  proof forgetting_keeps_it_in_reach(all, kept, cycle, headroom, at)
  habit = if kept.size >= 2 { some(learn(kept, cycle)) } else { none }
  var projection = project(kept, habit, at, headroom)
  for i, pause in pauses.ongoing + pauses.ended {
    // Any one pause gives a date.
    invariant if i > 0 { projection.outlook is :approaching(_) }

    projection.allow_for(pause.resumed)
  }

  Assessment { pattern: habit?.pattern, projection }
}
