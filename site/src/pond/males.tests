import shading { vec2 }
import ./helpers { run_for, run_until }
import ./pond { Pond }

test "a male makes just as many calls as his reserve, and then leaves his pad for the water" {
  var pond = Pond(1), calls = 0
  reserve = pond.habitat.roster.reserve_of(0)
  while pond.males[0].role is not :waiting(_) {
    pond.step()
    calls += pond.habitat.air.count(
      call => call.voice == :male(0) and call.start == pond.habitat.now
    )
  }

  expect calls == reserve > 0
  expect pond.habitat.roster.pad_of(0) is none
  expect run_until(edit pond, 2, now => now.males[0].body.footing is :water)
}

test "silent males wait beside singers, and spend nothing" {
  var pond = Pond(each(1..=3))
  before = copy pond.habitat.roster

  // Any later, and many of those who began silent have eaten enough to call.
  run_for(edit pond, 12)
  silent = pond.males[first_callers..].filter(male => male.role is :waiting(_))
  beside = silent.count(male => singers(pond.males).any(s => (s.at - male.body.at).length() < 11))
  expect silent.size >= 5 and beside >= silent.size - 1
  expect silent.all(male => pond.habitat.roster.reserve_of(male.id) >= before.reserve_of(male.id))
}

test "a silent male prefers the better singer, unless that one has company or is far away" {
  poor = Singer { id: 1, at: vec2(-10, 0), quality: 60, followers: 0 }
  good = Singer { id: 2, at: vec2(10, 0), quality: 100, followers: 0 }
  expect best_host(Vec2.zero(), none, [poor, good]) == 2
  expect best_host(Vec2.zero(), none, [poor, Singer { ..good, followers: 1 }]) == 1
  expect best_host(Vec2.zero(), 2, [poor, Singer { ..good, followers: 1 }]) == 2
  expect best_host(Vec2.zero(), none, [poor, Singer { ..good, at: vec2(70, 0) }]) == 1
  expect best_host(Vec2.zero(), none, []) is none
}

test "a rested male hops to a free pad, and calls from it" {
  var habitat = Habitat(1), male = Male(25, edit habitat)
  habitat.roster.feed(25, full_reserve)
  for _ in 0..900 {
    habitat.step()
    male.step([], edit habitat)
  }

  expect male.role is :calling and habitat.air.size == 1
  expect (habitat.pads[male.pad(habitat)].at - male.body.at).length() < 0.1
}
