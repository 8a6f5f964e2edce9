import shading { vec2 }
import ../rules/roster { Call }
import ./habitat { spot_of }
import ./helpers { run_for, run_until, steady_caller }
import ./pond { Pond }

test "a male makes just as many calls as his reserve, and then leaves his pad for the water" {
  var pond = Pond(1), calls = 0
  reserve = pond.habitat.roster.reserve_of(steady_caller)
  while pond.males[steady_caller].role is not :waiting(_) {
    pond.step()
    calls += pond.habitat.air.count(
      call => call.voice == :male(steady_caller) and call.start == pond.habitat.now
    )
  }

  expect calls == reserve > 0
  expect pond.habitat.roster.pad_of(steady_caller) is none
  expect run_until(edit pond, 2, now => now.males[steady_caller].body.footing is :water)
}

test "silent males wait beside singers, and spend nothing" {
  var pond = Pond(each(1..=3))
  before = copy pond.habitat.roster

  // Any later, and many of those who began silent have eaten enough to call.
  run_for(edit pond, 12)
  silent = pond.males[first_callers..].filter(male => male.role is :waiting(_))
  beside = silent.count(male => singers(pond.males).any(s => (s.at - male.body.at).length() < 11))
  expect silent.size >= 5 and beside >= silent.size - 1
  expect silent.all(male => pond.habitat.roster.reserve_of(male.id) >= before.reserve_of(male.id))
}

test "a silent male prefers the better singer, unless that one has company or is far away" {
  poor = Singer { id: 1, at: vec2(-10, 0), quality: 60, followers: 0 }
  good = Singer { id: 2, at: vec2(10, 0), quality: 100, followers: 0 }
  expect best_host(Vec2.zero(), none, [poor, good]) == 2
  expect best_host(Vec2.zero(), none, [poor, Singer { ..good, followers: 1 }]) == 1
  expect best_host(Vec2.zero(), 2, [poor, Singer { ..good, followers: 1 }]) == 2
  expect best_host(Vec2.zero(), none, [poor, Singer { ..good, at: vec2(70, 0) }]) == 1
  expect best_host(Vec2.zero(), none, []) is none
}

test "a rested male hops to a free pad, and calls from it" {
  var habitat = Habitat(1), male = Male(25, edit habitat)
  habitat.roster.feed(25, full_reserve)
  for _ in 0..900 {
    habitat.step()
    male.step([], edit habitat)
  }

  expect male.role is :calling and habitat.air.size == 1
  expect (habitat.pads[male.pad(habitat)].at - male.body.at).length() < 0.1
}

test "going to a pad neither feeds him nor costs him anything" {
  var habitat = Habitat(1), male = Male(25, edit habitat)
  habitat.roster.feed(25, rested_reserve - habitat.roster.reserve_of(25))
  while male.song.last_call is none {
    expect habitat.roster.reserve_of(25) == rested_reserve
    habitat.step()
    male.step([], edit habitat)
  }

  expect habitat.roster.reserve_of(25) == rested_reserve - 1
}

// The two calls that he'll track leave gaps of 40 and 80 ticks. The two that are loudest where he
// sets off, and in the middle of the pond, would send him to the short one.
test "a newcomer's first call falls in the longest gap among the neighbors of his new pad" {
  var habitat = Habitat(1), male = Male(25, edit habitat)
  pad = habitat.pads.find_where(pad => pad.at.x > 50) else panic("the pads fill the pond")
  habitat.roster.feed(25, 1)
  expect habitat.roster.take_pad(25, pad)
  (male.role, male.body.at) = (:moving, vec2(-30, 0))

  first = each(0..12) * 10
  perch = copy habitat.pads[pad].at
  neighbors = [
    (first, perch + vec2(0, 15)),
    (first + 40, perch - vec2(0, 15)),
    (first + 60, vec2(-15, 0)),
    (first + 100, vec2(-15, 5)),
  ]
  while male.song.last_call is none {
    habitat.step()
    for id, (moment, at) in neighbors {
      if habitat.now % period == moment % period {
        habitat.sound(Call.of_decoy(id, habitat.now, spot_of(at), 100))
      }
    }

    male.step([], edit habitat)
  }

  // That's the middle third of the gap from 40 to 120.
  expect 66 <= (habitat.now - first) % period <= 94
}

// He lands with nobody to dodge, and a neighbor then takes the very moment that he has chosen.
test "a newcomer listens again before his first call" {
  var habitat = Habitat(1), male = Male(25, edit habitat)
  habitat.roster.feed(25, 1)
  expect habitat.roster.take_pad(25, 0)
  (male.role, male.body.at, male.song.due) = (:moving, copy habitat.pads[0].at, 30)
  while male.song.last_call is none {
    habitat.step()
    if habitat.now % period == 30 {
      habitat.sound(Call.of_decoy(0, habitat.now, spot_of(male.body.at + vec2(0, 15)), 100))
    }

    male.step([], edit habitat)
  }

  expect 7 <= beat.distance(beat.phase_of(habitat.now), 30) <= 12
}

test "a male who's resting on a pad slips into the water as its holder arrives" {
  var habitat = Habitat(1), frogs = [Male(25, edit habitat), Male(26, edit habitat)]
  (at, first) = (copy habitat.pads[0].at, each(0, 1))
  for k, edit male in frogs {
    habitat.roster.feed(male.id, 1)
    expect habitat.roster.take_pad(male.id, if k == first { 0 } else { 1 })
    (male.role, male.body) = (:moving, Body { at, heading: 0, footing: :leaf, crouch: 16 })
  }

  slip_off_callers(edit frogs, habitat)
  expect frogs.all(male => male.body.footing is :leaf)
  for edit male in frogs { male.step([], edit habitat) }
  slip_off_callers(edit frogs, habitat)
  expect frogs[first].role is :calling and frogs[first].body.footing is :leaf
  expect frogs[1 - first].role is :moving and frogs[1 - first].body.footing is :water
}

// His pad is in the middle of one or two rings of callers' pads, all touching. They stay for good.
test "a male gets through any heap of callers to his own pad, at no cost" (
  has_two_rings: Bool,
  size: u8,
  bearing: u8,
  distance: u8,
) {
  var habitat = Habitat(1), male = Male(25, edit habitat), ring = List<Singer>()
  radius = 3.9 + F32(size) / 255 * 1.1
  var places = List.filled_by(6, k => direction(F32(k) * tau / 6) * (2 * radius))
  if has_two_rings {
    places += List.filled_by(6, k => places[k] * 2)
    places += List.filled_by(6, k => places[k] + places[(k + 1) % 6])
  }

  heap = (places + [Vec2.zero()]).map(at => Pad { at, root: at, radius, angle: 0 })
  for id, at in places {
    expect habitat.roster.take_pad(id, id)
    ring.push(Singer { id, at, quality: 100, followers: 0 })
  }

  habitat.roster.feed(25, rested_reserve - habitat.roster.reserve_of(25))
  expect habitat.roster.take_pad(25, places.size)
  start = direction(F32(bearing) / 256 * tau) * (5 + F32(distance) / 3)
  (male.role, male.body.at) = (:moving, shore.keep_afloat(start, 3))
  while male.song.last_call is none {
    expect habitat.now < 30 * 60 and habitat.roster.reserve_of(25) == rested_reserve
    habitat.step()
    habitat.pads = heap
    male.step(ring, edit habitat)
    if male.body.footing is :leaf { expect pads.room_at(male.body.at, heap[..places.size]) > 0 }
  }

  expect male.body.at.length() < 0.1 and habitat.roster.reserve_of(25) == rested_reserve - 1
}
