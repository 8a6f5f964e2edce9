import shading { vec2 }
import ./helpers { open_water, run_for, run_until, steady_caller_in, steady_pad }
import ./pond { Pond }

fn tap(edit pond: Pond, at: Vec2) {
  pond.press(at)
  pond.release()
}

fn drag(edit pond: Pond, from: Vec2, to: Vec2) {
  pond.press(from)
  pond.move_hand(to)
  run_for(edit pond, 1)
  pond.release()
}

fn pads_near(pond: Pond, at: Vec2) -> Int {
  pond.habitat.pads.count(pad => (pad.at - at).length() < 18)
}

test "a tap on the water drops a decoy, and a tap on the decoy takes it out" {
  var pond = Pond(1)
  tap(edit pond, open_water)
  expect pond.decoys.map(decoy => decoy.at) == [open_water]
  tap(edit pond, open_water + 1)
  expect pond.decoys.is_empty()
}

test "a decoy that's dropped at the water's edge is afloat at once" {
  var pond = Pond(0)
  tap(edit pond, vec2(69, 12))
  expect shore.depth(vec2(69, 12)) < 3 and shore.depth(pond.decoys[0].at) > 4
}

test "a tap on a pad or on the bank, a long press and a canceled touch drop nothing" {
  var pond = Pond(1)
  tap(edit pond, copy pond.habitat.pads[steady_pad].at)
  tap(edit pond, vec2(-78, -48))
  pond.press(open_water)
  pond.cancel_press()
  pond.release()
  drag(edit pond, open_water, open_water)
  expect pond.decoys.is_empty()
}

test "a decoy can be dragged, but not out of the pond" {
  var pond = Pond(1)
  tap(edit pond, open_water)
  drag(edit pond, open_water, vec2(-5000, 0))
  expect pond.decoys[0].at.x < -60 and shore.depth(pond.decoys[0].at) > 4
}

test "a dragged pad takes its caller along, and stays where it's put" {
  var pond = Pond(1)
  drag(edit pond, copy pond.habitat.pads[steady_pad].at, open_water)
  expect (steady_caller_in(pond).body.at - open_water).length() < 1
  run_for(edit pond, 60)
  expect (pond.habitat.pads[steady_pad].at - open_water).length() < 2
}

test "an eddy crowds the pads so that callers hop away, and the pads drift home afterward" {
  var pond = Pond(1)
  run_for(edit pond, 10)
  before = pads_near(pond, open_water)
  pond.press(open_water)
  run_for(edit pond, 4)
  expect pads_near(pond, open_water) >= before + 4

  crowded =
    pond.males.filter(male => male.role is :calling and (male.body.at - open_water).length() < 18)
  expect run_until(edit pond, 8, now => crowded.any(male => now.males[male.id].role is :moving))
  pond.release()
  run_for(edit pond, 120)
  expect pond.habitat.pads.all(pad => (pad.at - pad.root).length() < 2)
}

test "a pad that's tapped on its way home from an eddy still gets there" {
  var pond = Pond(1)
  pond.press(open_water)
  run_for(edit pond, 6)
  pond.release()

  pad = copy pond.habitat.pads.max_by(pad => (pad.at - pad.root).length()) else panic("it has pads")
  expect (pad.at - pad.root).length() > 10
  pond.press(pad.at)
  for _ in 0..6 { pond.step() }
  pond.release()
  run_for(edit pond, 120)
  expect pond.habitat.pads.any(
    later => later.root == pad.root and (later.at - pad.root).length() < 2
  )
}

test "a tap on a swimming female drops no decoy" {
  var pond = Pond(1)
  expect run_until(edit pond, 20, now => pads.room_at(now.females[0].body.at, now.habitat.pads) > 2)
  tap(edit pond, copy pond.females[0].body.at)
  expect pond.decoys.is_empty()
}

// Where a female is who's visiting the first decoy.
fn visitor(pond: Pond) -> Vec2? {
  pond.females.first_where(
    female => female.errand is :visiting(_) and female.ear.bearing?.call.voice == :decoy(0)
  )?.body.at
}

test "a tap takes out a decoy that a female is visiting, even where she's the nearer" {
  var pond = Pond(1)
  pond.drop_decoy(open_water)
  expect run_until(edit pond, 300, now => visitor(now) is not none)
  her = visitor(pond) else panic("one was found")
  between = her.mix(pond.decoys[0].at, 0.49)
  expect pond.frog_at(between) is some(:female(_))
  tap(edit pond, between)
  expect pond.decoys.is_empty()
}
