import ../rules/helpers { decoy_call, frog_call }

fn frog_pitch(start: Size, power: roster.Power) -> F64 {
  pitch(frog_call(0, start, 0, power: power))
}

test "teammates sing nearly the same note in every round, and a later team a higher one" {
  expect (frog_pitch(50, 70) / frog_pitch(170, 139) - 1.0).abs() < 0.025
  expect frog_pitch(90, 105) > frog_pitch(50, 105) * 1.1
}

test "a decoy beeps an octave above the team whose moment it took" {
  expect pitch(decoy_call(0, 50, 0)) == 2.0 * frog_pitch(50, 105)
}
