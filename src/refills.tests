import random
import ./ledger { separate }
import ./samples { draining, hourly }

fn refills_in(levels: [Int], limit: Limit = :falls_to(0)) -> List<i128> {
  refills_among(hourly(levels), limit)
}

fn refills_among(readings: [Reading], limit: Limit) -> List<i128> {
  separate(readings, limit, smallest_refill(readings, limit)).refills().map(step => step.refilled)
}

test "a sudden jump away from the limit is a refill" {
  expect refills_in([1000, 990, 1100]) == [110]
  expect refills_in([900, 888, 880, 869, 910, 900, 891, 1000]) == [41, 109]
  expect refills_in([500, 510, 525, 470, 480], :rises_to(1000)) == [55]
}

test "a sudden jump toward the limit is use" { expect refills_in([900, 890, 880, 300, 290]) == [] }

test "a steady drift away from the limit isn't a refill" {
  expect refills_in([500, 510, 519, 536, 534, 545, 556]) == []
}

test "a coarse gauge's flicker isn't a refill" {
  expect refills_in([60, 60, 60, 59, 60, 59, 59, 59, 58, 59, 58, 58, 90, 90]) == [32]
}

test "refills are found even if they come every other reading" {
  expect refills_in([100, 40, 100, 35, 100, 45]) == [60, 65]
}

test "a refill may take several readings" {
  expect refills_in([250, 240, 230, 220, 300, 400, 500, 490, 480]) == [80, 100, 100]
}

test "a setback beside a refill is part of it, if it's over twice any other" {
  (sliver, expected): (Int, List<i128>) = each((6, [500]), (7, [7, 500]))
  uses = [10, -3] + List.filled(20, 10) + [-sliver, -500, 10]
  expect refills_in(draining(uses, 1000).map(reading => reading.level)) == expected
}

expect refills_in([500, 500, 520, 1000]) == [20, 480]

test "a flicker beside a refill isn't part of it" {
  expect refills_in([50, 48, 50, 90, 90]) == [40]
}

// Each move is the minutes that it takes, and how far it goes from the limit. It begins at 1,000.
fn refills_after(moves: [(Int, Int)]) -> List<i128> {
  var readings = hourly([1000])
  for (minutes, gain) in moves {
    last = readings[readings.size - 1]
    readings.push(Reading { at: last.at + 1m * minutes, level: last.level + gain })
  }

  refills_among(readings, :falls_to(0))
}

test refills_after {
  [(100, -100), (9, 21)]                        => [21]
  [(100, -100), (10, 21)]                       => []  // It takes a tenth of the usual time.
  [(100, -100), (9, 20)]                        => []  // It's 2% of the range.
  [(100, -100), (100, 15), (9, 30)]             => []  // It's only twice another setback.
  [(100, -100), (100, -100), (7, -15), (9, 30)] => []  // It's only twice a spurt of use.
  [(100, -100), (100, -100), (8, -15), (9, 30)] => [30]
}

test "one small top-up doesn't hide a refill" {
  expect refills_in([900, 890, 880, 888, 878, 868, 920]) == [52]
}

test "a trifling setback isn't a refill, unless it dwarfs the usual move" {
  expect refills_in([5003, 4998, 4991, 5012, 5004]) == []
  expect refills_in([5003, 5002, 5001, 5022, 5021]) == [21]
}

test "refills stand out from jitter that dwarfs the use" {
  var rng = random.new(each(0..20))
  levels = List.filled_by(1000, i => 5000 - 2 * (i % 300) + rng.between(-20, 20))
  expect refills_in(levels).map(amount => amount > 500) == [true, true, true]
}

test "jitter in quiet hours isn't a refill" {
  var rng = random.new(each(0..20)), level = 100_000, levels = List<Int>()
  quiet_hours = each(2, 8, 20)
  for i in 0..500 {
    if i % 24 >= quiet_hours { level -= 50 }
    levels.push(level + rng.between(-5, 5))
  }

  expect refills_in(levels) == []
}

fn threshold_for(levels: [Int]) -> i128 { smallest_refill(hourly(levels), :falls_to(0)) }

test threshold_for {
  [1000, 900, 800, 700]                        => 151  // One and a half usual moves.
  [10_000, 9990, 9980]                         => 81   // Eight usual moves.
  [10_000, 10_000, 10_000, 10_000, 9990, 9980] => 81   // Standing still isn't a move.
  [10_000, 9950, 9900]                         => 201  // 2% of the range.
  [1000, 500, 100]                             => 251  // A quarter of the range.
  [600, 100, -400]                             => 251  // The range goes on past the limit.
}

test "near its limit, a setback is only sure to be a refill if it's over 5% of that" {
  (sign, (setback, expected)) = (each(1, -1), each((50, 0), (51, 9)))
  levels = List.filled_by(20, i => sign * 1000 - 10 - setback * (1 - i % 2))
  expect refills_in(levels, :rises_to(sign * 1000)).size == expected
}

test "a gauge jitters if one move in eight is a small setback" {
  (uses, expected) = each((14, 121), (15, 81))
  readings = draining(List.filled(uses, 10) + [-10, -10], 10_000)
  expect smallest_refill(readings, :falls_to(0)) == expected
}

expect refills_in([]) == []
expect refills_in([7, 7, 7]) == []
