import ../rules/roster { Roster, Spot }

const middle = Spot { x: 0, y: 0 }

fn croak(start: Size, power: roster.Power) -> Call {
  var males = Roster()
  males.feed(0, 1)
  _ = males.take_pad(0, 0)
  males.call(0, start, middle, power) else panic("he has a pad and a unit")
}

test "teammates sing nearly the same note in every round, and a later team a higher one" {
  expect (pitch(croak(50, 70)) / pitch(croak(170, 139)) - 1.0).abs() < 0.025
  expect pitch(croak(90, 105)) > pitch(croak(50, 105)) * 1.1
}

test "a decoy beeps an octave above the team whose moment it took" {
  expect pitch(Call.of_decoy(0, 50, middle, 240)) == 2.0 * pitch(croak(50, 105))
}
