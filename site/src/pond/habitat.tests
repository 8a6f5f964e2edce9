fn toy_call(id: Int, now: Size) -> Call { Call.of_decoy(id, now, Spot { x: 0, y: 0 }, 100) }

// A round is 120 ticks, and a frog may put his next call off by 12.
test "a call stays in the air until the next is overdue, and no longer" {
  var habitat = Habitat(1)
  call = toy_call(0, 0)
  habitat.sound(call)
  for _ in 0..132 { habitat.step() }
  expect habitat.air == [call]
  habitat.step()
  expect habitat.air.is_empty()
}

test "a call takes the place of that voice's last, and of nobody else's" {
  var habitat = Habitat(1)
  habitat.sound(toy_call(0, 0))
  habitat.sound(toy_call(1, 0))
  for _ in 0..108 { habitat.step() }
  habitat.sound(toy_call(0, 108))
  expect habitat.air == [toy_call(1, 0), toy_call(0, 108)]
}

// One that began 15 ticks after it is judged 16 ticks after that.
test "a call is recent for 31 ticks, even if its voice calls again" {
  var habitat = Habitat(1)
  habitat.sound(toy_call(0, 0))
  habitat.step()
  habitat.sound(toy_call(0, 1))
  for _ in 1..31 { habitat.step() }
  expect habitat.air == [toy_call(0, 1)] and habitat.recent == [toy_call(0, 0), toy_call(0, 1)]
  habitat.step()
  expect habitat.recent == [toy_call(0, 1)]
}
