import shading { vec2 }
import ../rules/beat { call_ticks, distance, period }
import ./helpers { open_water, run_for, run_until }
import ./males { Male }
import ./pads { room_at }
import ./pond { Pond }

// Drops a decoy this far from the caller who has the most reserve, and returns him as he was.
fn pester(edit pond: Pond, gap: F32) -> Male {
  run_for(edit pond, 20)
  victim = copy pond.males
      .filter(male => male.role is :calling)
      .max_by(male => pond.habitat.roster.reserve_of(male.id))
    else panic("someone is calling")
  ring = List.filled_by(24, k => victim.body.at + direction(F32(k) * tau / 24) * gap)
  place = ring.max_by(at => min(room_at(at, pond.habitat.pads), shore.depth(at)))
  pond.drop_decoy(place else Vec2.zero())
  victim
}

test "a decoy takes its neighbor's moment and keeps it, so he gives way" {
  var pond = Pond(each(1..=3))
  victim = pester(edit pond, 8.5)
  phase = pond.decoys[0].phase
  expect distance(phase, victim.song.phase()) <= beat.max_shift
  expect run_until(
    edit pond,
    10,
    now => distance(phase, now.males[victim.id].song.phase()) >= call_ticks,
  )

  for _ in 0..10 {
    run_for(edit pond, 2)
    call = pond.habitat.air.first_where(call => call.voice == :decoy(0))
    expect call.map(it => beat.phase_of(it.start)) == phase
  }
}

// In a whole pond he could get clear of it by hopping away, or by dodging someone else. Here it's
// all that he hears, and it's too far off to drive him from his pad.
test "a caller tracks a decoy, and moves to the far side of the round without leaving his pad" {
  var habitat = Habitat(each(1..=3)), male = Male(0, edit habitat)
  for _ in 0..period {
    habitat.step()
    male.step([], edit habitat)
  }

  habitat.roster.feed(0, roster.full_reserve)
  var decoy = Decoy(0, male.body.at - male.body.at.normalize_or_zero() * 20, edit habitat)
  expect decoy.phase == male.song.phase()
  for _ in 0..11 * period {
    habitat.step()
    decoy.step([], edit habitat)
    male.step([], edit habitat)
  }

  expect male.song.neighbors(male.body.at, habitat).tracked.map(call => call.voice) == [:decoy(0)]
  expect distance(decoy.phase, male.song.phase()) == 60
  expect male.role is :calling and habitat.roster.pad_of(0) == 0
}

test "a caller who can't bear the din hops to another pad" {
  var pond = Pond(each(1..=3))
  id = pester(edit pond, 8.5).id
  pad = pond.habitat.roster.pad_of(id)
  expect run_until(edit pond, 14, now => now.males[id].role is :moving)
  expect run_until(edit pond, 10, now => now.males[id].role is :calling)
  expect pond.habitat.roster.pad_of(id) != pad
}

test "a call is still heard after its decoy is taken out, and after another is dropped" {
  var pond = Pond(1)
  pond.drop_decoy(open_water)
  expect run_until(edit pond, 2, now => now.decoys[0].last_call is not none)
  call = copy pond.habitat.air.first_where(call => call.voice == :decoy(0)) else panic("it called")
  pond.clear_decoys()
  pond.drop_decoy(vec2(24, 0))
  run_for(edit pond, 2)
  expect pond.habitat.air.has(call) and pond.decoys[0].last_call is not none
}

test "a sixth decoy replaces the oldest" {
  var pond = Pond(1)
  for k in 0..6 { pond.drop_decoy(vec2(F32(k) * 10, 0)) }
  expect pond.decoys.map(decoy => decoy.id) == [1, 2, 3, 4, 5]
}

test "females are drawn to decoys, and turn them down" {
  var pond = Pond(1)
  for k in 0..4 { pond.drop_decoy(direction(F32(k) * tau / 4) * vec2(55, 30)) }
  expect run_until(edit pond, 120, now => now.habitat.tally.fooled > 0)
  expect pond.females.any(female => female.ear.passed_over.any(voice => voice is :decoy(_)))
}

test "a decoy can be dropped beside the best singer without aiming" {
  var pond = Pond(1)
  run_for(edit pond, 20)
  best = copy males.singers(pond.males).sorted_by(singer => -singer.quality)[0].at
  pond.pester_best_singer()
  pond.pester_best_singer()
  expect (pond.decoys[0].at - best).length() < 10.1
  expect (pond.decoys[1].at - pond.decoys[0].at).length() > 8
}

test "two decoys that are dropped in the same place move apart" {
  var pond = Pond(1)
  pond.drop_decoy(open_water)
  pond.drop_decoy(open_water)
  run_for(edit pond, 5)
  expect (pond.decoys[1].at - pond.decoys[0].at).length() > 7
}

// Plays on, and returns the ticks at which the first decoy calls.
fn calls_until(edit pond: Pond, tick: Size) -> List<Size> {
  var ticks = List<Size>()
  for now in pond.habitat.now + 1..=tick {
    pond.step()
    if pond.habitat.air.any(call => call.voice == :decoy(0) and call.start == now) {
      ticks.push(now)
    }
  }

  ticks
}

test "a decoy can be wound to every moment, even in the middle of its own call" {
  var start = Pond(1)
  start.drop_decoy(open_water)
  run_for(edit start, 2)
  start.press(copy start.decoys[0].at)
  own = start.decoys[0].phase
  for tick in 260..380 {
    var pond = copy start
    expect calls_until(edit pond, tick) == [240 + own].filter(call => call <= tick)
    pond.release()
    expect calls_until(edit pond, tick + 240) == [tick + 1, tick + 121]
  }
}

test "a hold winds nothing if its decoy has made way for a sixth" {
  var pond = Pond(1)
  for k in 0..5 { pond.drop_decoy(vec2(F32(k) * 10, 0)) }
  pond.press(Vec2.zero())
  run_for(edit pond, 1)
  expect pond.winding()?.id == 0
  pond.drop_decoy(Vec2.zero())
  before = copy pond.decoys
  expect pond.winding() is none
  pond.release()
  expect pond.decoys == before
}

test "a press that strays is a drag even if it comes back, and one that trembles still winds" {
  (stray, is_wound) = each((1.4, true), (1.6, false))
  var pond = Pond(1)
  pond.drop_decoy(open_water)
  own = pond.decoys[0].phase
  pond.press(open_water)
  run_for(edit pond, 1)
  pond.move_hand(open_water + vec2(0, F32(stray)))
  pond.move_hand(open_water)
  pond.release()
  expect own != 61 and pond.decoys[0].phase == (if is_wound { 61 } else { own })
}
