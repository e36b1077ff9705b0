import ./joining { join_refills }
import ./samples { each_minute, hour }

// Returns the minutes at which each joined refill begins and ends.
fn joined(readings: [Reading]) -> List<(Int, Int)> {
  windows = Hourly(readings, :falls_to(0)).windows(readings, :falls_to(0))
  rises = gradual_refills(readings, windows, :falls_to(0), 50, 50)
  minutes = join_refills(readings, rises, :falls_to(0), 50).map(kept => (kept.at - hour(0)) / 1m)
  List.filled_by(minutes.size - 1, i => (minutes[i], minutes[i + 1])).filter(((a, b)) => b - a > 1)
}

fn joined_in(stretches: [(Size, Int)]) -> List<(Int, Int)> {
  joined(each_minute(100_000, stretches))
}

test joined_in {
  [(610, -1), (30, 40), (600, -1)]         => [(610, 640)]
  [(595, -1), (70, 40), (600, -1)]         => [(595, 665)]  // It reaches into the hours on either side.
  [(600, -1), (30, 40)]                    => [(600, 630)]  // The pump is still running.
  [(30, 40), (600, -1)]                    => [(0, 30)]
  [(600, -1), (180, 40), (600, -1)]        => [(600, 780)]
  [(600, -1), (240, 40), (600, -1)]        => [(600, 840)]
  [(600, -1), (1300, 40), (600, -1)]       => []  // Hourly readings would show a drift.
  [(600, -1), (30, 50), (600, -1)]         => []  // Each step is a refill already.
  [(600, -1), (1, 9), (2, 500), (600, -1)] => [(600, 603)]
  [(600, -1), (1, 9), (1, 900), (600, -1)] => []  // It's a single jump, with jitter.
  [(600, -1), (20, 40), (1, -49), (20, 40), (600, -1)] => [(600, 641)]
  [(600, -1), (20, 40), (1, -50), (20, 40), (600, -1)] => [(600, 620), (621, 641)]
  [(600, -1), (60, 40), (58, -1), (30, 28), (600, -1)] => [(600, 660), (718, 748)]
  [(120, 40)]                              => []  // It doesn't stand out from the other hours.
}

test "two deliveries an hour apart are both found, though the gauge wobbles between them" {
  wobble: List<(Size, Int)> = [(10, 0), (1, -2), (1, 2), (10, 0), (1, 2), (1, -2), (36, 0)]
  expect joined_in([(600, -1), (60, 40)] + wobble + [(60, 40), (600, -1)])
    == [(600, 683), (720, 780)]
}

test "a coarse gauge's ticks under a pump aren't taken for jitter" {
  hours: List<(Size, Int)> = List.filled_by(40, i => [(59, 0), (1, -1)][i % 2])
  delivery: List<(Size, Int)> = List.filled_by(20, i => [(2, 0), (1, 1)][i % 2])
  readings = each_minute(90, hours + delivery + hours)
  expect smallest_refill(readings, :falls_to(0)) == 13
  expect find_refills(readings, :falls_to(0), Cycle.daily())
    == Refills { smallest: 10, rises: [Stretch { from: 1202, to: 1230 }] }
}

// Returns the positions at which each gradual refill begins and ends, if the caller's size is 500.
fn joined_by_size(stretches: [(Size, Int)]) -> List<(Int, Int)> {
  refills_of_size(each_minute(1000, stretches), :falls_to(0), 500).rises
    .map(rise => (Int(rise.from), Int(rise.to)))
}

test joined_by_size {
  [(10, -1), (1, 250), (58, 0), (1, 250)] => [(10, 70)]
  [(10, -1), (1, 250), (59, 0), (1, 250)] => []  // It takes over an hour.
  [(10, -1), (1, 250), (1, 249)]          => []
  [(100, 0), (1, 9), (1, 900), (100, 0)]  => [(100, 102)]
  [(1, 900), (10, -1), (1, 900)]          => []  // Each is a single jump.
  [(10, 30), (5, -9), (10, 30)]           => [(0, 25)]
  [(10, 50), (60, -1), (10, 50)]          => [(0, 10), (70, 80)]
  [(10, 50), (2, -250), (20, 50)]         => [(0, 10), (12, 32)]
}
