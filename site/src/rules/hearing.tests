const ear = Spot { x: 0, y: 0 }

// A call from `x` tenths of a unit to the right of the ear.
fn call_from(x: roster.Coordinate, start: Size = 0, power: roster.Power = 100) -> Call {
  Call.of_decoy(x, start, Spot { x, y: 0 }, power)
}

test "a call is about a quarter as loud from twice as far, in any direction" {
  expect loudness(call_from(100), ear) == 9175
  expect loudness(call_from(-200), ear) == 2445
  expect loudness(call_from(0), Spot { x: 120, y: -160 }) == 2445
}

test "a frog tracks the loudest and not just the nearest, and never himself" {
  (own, near, far) = (call_from(0), call_from(100), call_from(300))
  booming = call_from(200, power: 900)
  heard = neighbors([far, near, own, booming], own.voice, ear, 2)
  expect heard.tracked == [booming, near]
  expect heard.distant == [far]
}

test "a frog who's alone tracks nobody" {
  expect neighbors([], :decoy(0), ear, 3) == Neighbors { tracked: [], distant: [] }
}

test "two calls that are equally loud drown each other until they no longer overlap" {
  left = call_from(-100, start: 100)
  for start in 80..=120 {
    right = call_from(100, start: start)
    is_apart = start <= 84 or start >= 116
    expect (take_bearing(left, [left, right], ear) is not none) == is_apart
    expect (take_bearing(right, [left, right], ear) is not none) == is_apart
  }
}

test "a call stands out of a collision only if it's twice as loud" {
  rival = call_from(-100)
  (strong, not_quite) = (call_from(100, power: 201), call_from(100, power: 199))
  expect take_bearing(strong, [strong, rival], ear)?.call == strong
  expect take_bearing(rival, [strong, rival], ear) is none
  expect take_bearing(not_quite, [not_quite, rival], ear) is none
}
