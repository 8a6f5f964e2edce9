const middle = Spot { x: 0, y: 0 }

test "a pad that's held is refused until its holder leaves" {
  var roster = Roster()
  expect roster.take_pad(0, 7)
  expect not roster.take_pad(1, 7)
  roster.leave_pad(0)
  expect roster.take_pad(1, 7)
}

test "a male who moves to another pad frees his old one" {
  var roster = Roster()
  expect roster.take_pad(0, 7) and roster.take_pad(0, 8)
  expect roster.is_free(7) and not roster.is_free(8)
}

test "a reserve of three pays for three calls, and only from a pad" {
  var roster = Roster()
  roster.feed(4, 3)
  expect roster.call(4, 0, middle, 100) is none

  expect roster.take_pad(4, 0)
  for _ in 0..3 {
    expect roster.call(4, 0, middle, 100)?.voice == Voice.male(4)
  }

  expect roster.call(4, 0, middle, 100) is none
  expect roster.reserve_of(4) == 0
}

test "a male can't eat more than a full reserve" {
  var roster = Roster()
  roster.feed(2, 50)
  roster.feed(2, 50)
  expect roster.reserve_of(2) == full_reserve
}
