import ./samples { hourly_steps }

fn repeated(uses: [Int], count: Size) -> List<Int> {
  List.filled_by(count, i => uses[i % uses.size])
}

// Each of these follows 100 hours of using 10 an hour. Returns when a pause may have begun.
fn starts_of(ending: [Int]) -> List<Size> {
  stillnesses(hourly_steps(List.filled(100, 10) + ending), Cycle.daily()).map(still => still.first)
}

test starts_of {
  List.filled(24, 0)                         => [100]
  List.filled(23, 0)                         => []
  repeated([-2, 2], 48)                      => [100]
  [-2, 2] + List.filled(48, 0)               => [102, 100]
  List.filled(48, 0) + [3]                   => [100]
  List.filled(48, 0) + [4]                   => []  // It's back in use.
  repeated([-2, 2], 48) + [4]                => [100]
  List.filled(48, -1)                        => []
  repeated([0, 0, 0, 0, 0, 0, 0, 0, -1], 27) => []  // It's a drift, though it's a small one.
}

test "a level that has only ever jittered hasn't paused" {
  expect stillnesses(hourly_steps([2, 2] + repeated([-2, 2], 48)), Cycle.daily()) == []
}

fn is_pause_after(usual: [Int], still: [Int], jitter: i128) -> Bool {
  steps = hourly_steps(repeated(usual, 96) + still)
  is_pause(
    Stillness { first: 96, end: steps.size, jitter },
    steps,
    learn(steps[..96], Cycle.daily()).pattern,
  )
}

test "jitter lets a pause run over by the time that it could have hidden, up to a cycle" {
  (usual, jitter, longest) = each((10, 0, 335), (10, 25, 338), (1, 100, 359))
  expect is_pause_after([usual], List.filled(longest, 0), jitter)
  expect not is_pause_after([usual], List.filled(longest + 1, 0), jitter)
}

test "jitter can hide the start of a pause for longer in quiet hours" {
  day = [1, 1, 1, 1, 1] + List.filled(19, 50)
  expect is_pause_after(day, List.filled(336 + 5, 0), 13)
  expect not is_pause_after(day, List.filled(336 + 6, 0), 13)
}

test "use that goes on under the jitter hasn't paused" {
  expect not is_pause_after([51, -49], repeated([51, -50], 48), 50)
  expect is_pause_after([51, -49], repeated([50, -50], 48), 50)
}
