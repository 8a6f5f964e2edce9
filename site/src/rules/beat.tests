test "a frog with one neighbor aims for the far side of the round" {
  expect aim(5, [10], []) == 70
  expect aim(5, [100], []) == 40
}

test "the longest gap may run past the end of the round, and the calls may come in any order" {
  expect longest_gap([60, 90, 40], 50) == Gap { start: 90, length: 70 }
  expect aim(50, [60, 90, 40], []) == 5
}

test "neighbors who call together leave one gap of a whole round" {
  expect longest_gap([30, 30, 30], 30) == Gap { start: 30, length: period }
}

test "of two equal gaps he keeps to the nearer" {
  expect aim(25, [0, 60], []) == 30
  expect aim(95, [0, 60], []) == 90
}

test "he joins distant callers, but only in the middle third of the gap" {
  expect aim(0, [0], [45, 45, 75]) == 45
  expect aim(0, [0], [30, 30]) == 40
  expect aim(0, [0], [5, 5]) == 60
}

test "he shifts by the shorter way, a little at a time" {
  expect shift_toward(118, 3) == 5
  expect shift_toward(10, 90) == -12
  expect shift_toward(40, 40) == 0
}

// This counts the silent ticks one by one, and shares nothing with the code that it checks.
test "the longest gap matches a count of silent ticks" (first: Phase, others: List<Phase>) {
  calls = others + [first]
  var run = 0, longest_run = 0
  for tick in 0..2 * period {
    run = if calls.has(tick % period) { 0 } else { run + 1 }
    longest_run = max(longest_run, run)
  }

  expect longest_gap(calls, 0)?.length == longest_run + 1
}
