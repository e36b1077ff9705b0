import ./cycle { Cycle }
import ./pattern { learn }
import ./samples { hourly_steps, is_close, office_use }

fn measured(uses: [Int]) -> Scatter? {
  steps = hourly_steps(uses)
  measure_approach(steps, learn(steps, Cycle.daily()))
}

fn milestones_for(uses: [Int], headroom: F64) -> Milestones {
  (measured(uses) else panic("not approaching")).milestones(headroom)
}

test "busy hours aren't scatter once they've been seen to repeat" {
  expect milestones_for(office_use(72), 500.0)
    == Milestones { early: 500.0, likely: 500.0, late: 500.0 }
  expect milestones_for(office_use(24), 500.0).early < 300.0
  expect milestones_for(office_use(71), 500.0).early < 400.0
}

test "a longer history narrows the range" {
  uses = List.filled_by(960, i => 10 + 4 * (i / 24 % 2))
  expect milestones_for(uses[..96], 5000.0).early < milestones_for(uses, 5000.0).early < 5000.0
}

test "a level that's within jitter of its limit may reach it at once" {
  expect milestones_for(List.filled_by(96, i => [9, -5][i % 2]), 4.0).early == 0.0
}

test "jitter widens the range on both sides" {
  expect Scatter { spread: 0.0, seen: 300.0, jitter: 5.0 }.milestones(100.0)
    == Milestones { early: 95.0, likely: 100.0, late: 105.0 }
}

test "one burst of use is an approach, but may never be repeated" {
  expect milestones_for(List.filled_by(240, i => if i == 100 { 50 } else { 0 }), 500.0).late is none
}

test "daily swings are an approach only if they leave something behind" {
  swings = List.filled_by(252, i => if i % 24 < 12 { 100 } else { -100 })
  expect measured(swings) is none
  expect measured(swings.map(used => used + 1)) is not none
}

test "a trend that has come to less than one jitter isn't an approach" {
  expect measured(List.filled_by(240, i => if i % 24 == 0 { 101 } else { [100, -100][i % 2] }))
    is none
}

test "the bounds are where real use may just reach the amount" (spread: u8, amount: u8) {
  scatter = Scatter { spread: F64(spread), seen: 300.0, jitter: 0.0 }
  goal = F64(amount) + 1.0
  least = scatter.least_use(goal)
  most = scatter.most_use(goal) else panic("the rate can't be zero")
  expect is_close(least + stray(scatter, least) * ((300.0 + goal) / (300.0 + least)).sqrt(), goal)
  expect is_close(most - stray(scatter, most), goal)
}

test "a tank that's filled gets the same allowances as one that begins full" (
  spread: u8,
  percent: u8,
  used: u16,
  size: u16,
) {
  course = Course {
    rate: 10.0,
    per_period: 240.0,
    carryover: F64(percent % 90) / 100.0,
    growth: Growth {},
  }

  scatter = Scatter { spread: F64(spread), seen: 7200.0, jitter: 3.0, course }
  (before, capacity) = (F64(used), F64(size) + 1.0)
  full = scatter.milestones(capacity)
  expect is_close(
    scatter.early_milestone(scatter.heavy_room(before, capacity)),
    before + full.early,
  )
  expect scatter.late_milestone(scatter.light_room(before, capacity)) is some(late)
    and full.late is some(tankful)
    and is_close(late, before + tankful)
}

fn stray(scatter: Scatter, x: F64) -> F64 { (scatter.spread * (x + x * x / scatter.seen)).sqrt() }

test "Student's t matches its printed tables" {
  (freedom, printed) =
    each((1, 6.314), (2, 2.920), (3, 2.353), (4, 2.132), (7, 1.895), (30, 1.697), (1000, 1.646))
  expect (student_t(freedom) - printed).abs() < 0.01
}

expect measured([0, 0, 0]) is none
expect measured([-5, 2, -6]) is none
expect measured([3, -2, 1, -2, 3]) is none
