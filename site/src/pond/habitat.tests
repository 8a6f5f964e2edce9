import ../rules/helpers { decoy_call }

// A round is 120 ticks, and a frog may put his next call off by 12.
test "a call stays in the air until the next is overdue, and no longer" {
  var habitat = Habitat(1)
  call = decoy_call(0, 0, 0)
  habitat.sound(call)
  for _ in 0..132 { habitat.step() }
  expect habitat.air == [call]
  habitat.step()
  expect habitat.air.is_empty()
}

test "a call takes the place of that voice's last, and of nobody else's" {
  var habitat = Habitat(1)
  habitat.sound(decoy_call(0, 0, 0))
  habitat.sound(decoy_call(1, 0, 0))
  for _ in 0..108 { habitat.step() }
  habitat.sound(decoy_call(0, 108, 0))
  expect habitat.air == [decoy_call(1, 0, 0), decoy_call(0, 108, 0)]
}

// One that began 15 ticks after it is judged 16 ticks after that.
test "a call is recent for 31 ticks, even if its voice calls again" {
  var habitat = Habitat(1)
  habitat.sound(decoy_call(0, 0, 0))
  habitat.step()
  habitat.sound(decoy_call(0, 1, 0))
  for _ in 1..31 { habitat.step() }
  expect habitat.air == [decoy_call(0, 1, 0)]
    and habitat.recent == [decoy_call(0, 0, 0), decoy_call(0, 1, 0)]
  habitat.step()
  expect habitat.recent == [decoy_call(0, 1, 0)]
}
