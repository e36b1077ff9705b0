import ./samples { hourly }

// Says whether these levels are joined with each leeway, if the smallest refill is 50.
fn joined_with(levels: [Int]) -> List<Bool> {
  rise = Stretch { from: 0, to: levels.size - 1 }
  [Leeway.nothing, :falls, :jitter_under(20)].map(
    leeway => needs_joining(rise, hourly(levels), :falls_to(0), 50, leeway)
  )
}

test joined_with {
  [100, 150, 200]      => [false, false, false]
  [100, 160, 150, 200] => [true, false, false]
  [100, 119, 200]      => [true, true, false]
  [100, 120, 200]      => [true, true, true]
  [100, 101, 200, 300] => [true, true, true]  // There are two jumps.
}
