import ../rules/helpers as rules_helpers { decoy_call, frog_call }
import ./helpers { counts, first_pond_at, flags, score_of }

test "two frogs have no room at 24 units and 15 ticks, and both have at 25 units or 16 ticks" {
  (x, y, ticks, with_room) = each(
    (240, 0, 15, 0),
    (249, 0, 0, 0),
    (150, 199, 15, 0),
    (240, 0, 16, 2),
    (250, 0, 15, 2),
    (150, 200, 0, 2),
  )
  score = score_of([frog_call(0, 130, 0), frog_call(1, 130 + ticks, x, y: y)], 200)
  expect counts(score, 1) == (2, with_room)
}

test "calls crowd each other across a round's beginning, and each counts where it began" {
  score = score_of([frog_call(0, 225, 0), frog_call(1, 240, 240)], 300)
  expect counts(score, 1) == (1, 0) and counts(score, 2) == (1, 0)
}

test "a decoy's call is kept and crowds a frog's, but isn't counted" {
  score = score_of([frog_call(0, 130, 0), decoy_call(0, 145, 240), decoy_call(0, 265, 240)], 300)
  expect counts(score, 1) == (1, 0) and score.calls_in(1).size == 2
  expect counts(score, 2) == (0, 0) and score.calls_in(2).size == 1
}

test "a call is crowded by one from before the first picture, or from a round that has dropped off" {
  calls = [frog_call(0, 105, 0), frog_call(1, 120, 10), frog_call(0, 225, 0), frog_call(1, 240, 10)]
  expect counts(score_of(calls, 120), 1) == (1, 0)

  later = score_of(calls, 61 * 120)
  expect later.oldest == 2 and counts(later, 2) == (1, 0) and later.calls == calls[2..]
}

test "the oldest round drops off just as the sixty-first begins" {
  full = score_of([], 61 * 120 - 1)
  expect (full.oldest, full.latest()) == (1, 60)
}

test "the first pond, left alone, has more calls with room once its teams have formed" {
  timeline = first_pond_at(4320)
  expect counts(timeline.score, 2) == (23, 10)
  expect counts(timeline.score, 20) == (22, 16)
  expect counts(timeline.score, 31) == (20, 14)
  expect Set.of(timeline.score.calls_in(20).map(call => call.start)).size == 5
  expect flags(timeline).is_empty() and timeline.score.oldest == 1
}
