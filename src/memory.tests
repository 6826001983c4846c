test "work has a trial just if it might take over half of its budget" {
  budget = Budget { total: 1001, spent: each(0, 400) }
  expect not budget.needs_trial(500) and budget.needs_trial(501)
}

test "a trial has two thirds less what's spent, and always has some limit" {
  expect Budget { total: 1001 }.trial_limits().memory == 666
  expect Budget { total: 1001, spent: 400 }.trial_limits().memory == 266
  expect Budget { total: each(1001, -5), spent: 666 }.trial_limits().memory == 1
}

test "only a page that's larger than both the memory and 4 GiB is refused untried" {
  expect not is_hopeless(1 << 18, 1 << 17, 1 << 24) and is_hopeless(1 << 18, (1 << 17) + 1, 1 << 24)
  expect not is_hopeless(1 << 18, 1 << 18, 1 << 33)
  expect is_hopeless(bitmap.max_side, bitmap.max_side, 1 << 40)
}
