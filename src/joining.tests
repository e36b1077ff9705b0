import ./samples { hourly }

// Proposes one refill from the first of these levels to the last.
fn is_joined(levels: [Int]) -> Bool {
  join_refills(hourly(levels), [Stretch { from: 0, to: levels.size - 1 }], :falls_to(0), 50).size
    == 2
}

test is_joined {
  [100, 120, 150]      => true
  [100, 120, 149]      => false  // It's too small.
  [100, 99, 200]       => false  // It doesn't begin nearest the limit.
  [100, 201, 200]      => false  // It doesn't end farthest from it.
  [100, 180, 131, 200] => true
  [100, 180, 130, 200] => false  // It falls back by the smallest refill.
}
