import ./samples { hourly_steps }

expect has_come_nearer(hourly_steps([-50, 3, -2]))
expect not has_come_nearer(hourly_steps([5, -2, 1, -4]))
expect not has_come_nearer([])

expect has_been_as_near(hourly_steps([5, -1, 1]), 1)
expect not has_been_as_near(hourly_steps([5, -1, 1]), 2)
expect not has_been_as_near(hourly_steps([5, -1, 2]), 0)

expect largest_setback(hourly_steps([9, -3, -4, 1, -2])) == 4
expect longest_retreat(hourly_steps([9, -3, -4, 1, -2, 20, -5])) == 8

test "a drift has to be more than twice any move the other way" {
  expect is_drifting_away(hourly_steps([-3, 1, 1, -2, -2]))
  expect not is_drifting_away(hourly_steps([-3, 1, 1, -2, -1]))
}
