import ./cycle { Cycle }
import ./pattern { learn }
import ./samples { berlin, hour, hourly_steps, is_close, moment, office_use }
import ./times { Milestones, walk_to }

fn time_to_use(amount: F64, pattern: Pattern, from: Moment) -> Moment {
  track = Track(pattern)
  var leg = track.leg_from(from)
  track.time_to_use(amount, edit leg)
}

test "a tank that runs dry at closing time doesn't last until morning" {
  thirds = learn(hourly_steps([1, 0, 0, 0, 0, 0]), Cycle(2, 3h)).pattern
  cycles = each(1, 2, 7, 49, 1_000_003)
  expect time_to_use(F64(cycles), thirds, hour(0)) == hour(6 * cycles - 3)
  expect time_to_use(F64(cycles + 1), thirds, hour(0)) == hour(6 * cycles + 3)
}

test "a level that swings reaches its limit on a peak" {
  swing = learn(hourly_steps([1000, -999]), Cycle(2, 1h)).pattern
  expect time_to_use(1500.0, swing, hour(0)) == hour(1001)
}

test "nothing is used at once, and too much never is" {
  office = learn(hourly_steps(office_use(24)), Cycle.daily(berlin())).pattern
  expect time_to_use(0.0, office, hour(3)) == hour(3)
  expect time_to_use(each(1e9, 1e40), office, hour(3)) == calendar_end
}

test "the track agrees with the walk and the pattern, across clock changes" (
  uses: List<i8>,
  minutes: u16,
  amounts: List<u16>,
) {
  rates = uses.map(used => Int(used) + 40)
  if rates.sum() <= 0 { return }
  pattern = learn(hourly_steps(rates), Cycle(rates.size, 1h, berlin())).pattern
  from = moment("2027-03-25T00:00:00Z") + 1m * minutes
  track = Track(pattern)
  var ahead = track.leg_from(from), behind = track.leg_from(from)
  for amount in amounts.sorted().map(amount => F64(amount)) {
    milestones = Milestones { early: amount, likely: amount, late: none }
    walked = walk_to(milestones, pattern, from)?.likely else panic("no time")
    expect (track.time_to_use(amount, edit ahead) - walked).abs() < 1ms
    expect is_close(track.used_by(walked, edit behind), pattern.expected_use(from, walked))
  }
}
