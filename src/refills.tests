import random
import ./ledger { separate }
import ./samples { hourly }

fn refills_in(levels: [Int], limit: Limit = :falls_to(0)) -> List<i128> {
  readings = hourly(levels)
  separate(readings, limit, smallest_refill(readings, limit)).refills().map(step => step.refilled)
}

test "a sudden jump away from the limit is a refill" {
  expect refills_in([1000, 990, 1100]) == [110]
  expect refills_in([900, 888, 880, 869, 910, 900, 891, 1000]) == [41, 109]
  expect refills_in([500, 510, 525, 470, 480], :rises_to(1000)) == [55]
}

test "a sudden jump toward the limit is use" { expect refills_in([900, 890, 880, 300, 290]) == [] }

test "a steady drift away from the limit isn't a refill" {
  expect refills_in([500, 510, 519, 536, 534, 545, 556]) == []
}

test "a coarse gauge's flicker isn't a refill" {
  expect refills_in([60, 60, 60, 59, 60, 59, 59, 59, 58, 59, 58, 58, 90, 90]) == [32]
}

test "refills are found even if they come every other reading" {
  expect refills_in([100, 40, 100, 35, 100, 45]) == [60, 65]
}

test "a refill may take several readings" {
  expect refills_in([250, 240, 230, 220, 300, 400, 500, 490, 480]) == [80, 100, 100]
}

test "one small top-up doesn't hide a refill" {
  expect refills_in([900, 890, 880, 888, 878, 868, 920]) == [52]
}

test "a trifling setback isn't a refill, unless it dwarfs the usual move" {
  expect refills_in([5003, 4998, 4991, 5012, 5004]) == []
  expect refills_in([5003, 5002, 5001, 5022, 5021]) == [21]
}

test "refills stand out from jitter that dwarfs the use" {
  var rng = random.new(each(0..20))
  levels = List.filled_by(1000, i => 5000 - 2 * (i % 300) + rng.between(-20, 20))
  expect refills_in(levels).map(amount => amount > 500) == [true, true, true]
}

test "jitter in quiet hours isn't a refill" {
  var rng = random.new(each(0..20)), level = 100_000, levels = List<Int>()
  quiet_hours = each(2, 8, 20)
  for i in 0..500 {
    if i % 24 >= quiet_hours { level -= 50 }
    levels.push(level + rng.between(-5, 5))
  }

  expect refills_in(levels) == []
}

expect refills_in([]) == []
expect refills_in([7, 7, 7]) == []
