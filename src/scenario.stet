// The ways that use may go on, which a forecast keeps so that a plan can be tried against them.
import ./pattern { Pattern }
import ./scatter { Scatter }

// Real use keeps to the pattern, or strays from it as far as the scatter allows.
pub type Load = usual | heavy(Scatter) | light(Scatter)

pub data Scenario { pattern: Pattern, load: Load }

// Returns how much the pattern has used when real use has taken up this much room.
pub fn Load.milestone(self, room: F64) -> F64 {
  match self {
    :usual => room
    :heavy(scatter) => scatter.early_milestone(room)
    :light(scatter) => scatter.late_milestone(room) else F64.infinity()
  }
}

// Returns the room, counted from the last reading, of a tank that's filled once the pattern has
// used this much. Luck before that no longer matters, so the next tankful gets a whole allowance of
// its own. That's given as room, so that it's only a ceiling and more refills never give less.
pub fn Load.room_if_full(self, used: F64, capacity: F64) -> F64 {
  match self {
    :usual => used + capacity
    :heavy(scatter) => scatter.heavy_room(used, capacity)
    :light(scatter) => scatter.light_room(used, capacity)
  }
}

// The early time is the soonest that any of the heavy ones gives.
pub data Scenarios { heavy: List<Scenario> = [], usual: Scenario? = none, light: Scenario? = none }

pub fn Scenarios.around(pattern: Pattern, scatter: Scatter) -> Scenarios {
  Scenarios {
    heavy: [Scenario { pattern, load: :heavy(scatter) }],
    usual: Scenario { pattern, load: :usual },
    light: Scenario { pattern, load: :light(scatter) },
  }
}

// Use goes on at one rate in every part of the pattern's cycle.
pub fn Scenarios.steady(pattern: Pattern, rate: F64) -> Scenarios {
  scenario = Scenario { pattern: pattern.flattened_to(rate), load: :usual }
  Scenarios { heavy: [scenario], usual: scenario }
}
