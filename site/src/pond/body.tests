import shading { vec2 }
import ./helpers { empty_water }

test "a frog crosses the pond in several leaps, and splashes at each" {
  var habitat = empty_water(), body = Body { at: vec2(-20, 5), heading: 3, footing: :water }
  goal = vec2(20, 5)
  for _ in 0..300 {
    if (body.at - goal).length() > 0.01 { body.hop_toward(goal, [], edit habitat) }
    body.fly(edit habitat)
  }

  expect (body.at - goal).length() < 0.01 and body.footing is :water
  expect habitat.ripples.size == 3
}

test "a swimmer turns, goes around a pad that's in the way, and stops at the goal" {
  var habitat = empty_water(), body = Body { at: vec2(-20, 0), heading: 3, footing: :water }
  habitat.pads.push(pads.Pad { at: Vec2.zero(), root: Vec2.zero(), radius: 4.5, angle: 0 })
  for _ in 0..1500 {
    body.swim_toward(vec2(20, 0), 2, 0.13, edit habitat)
    body.give_way(habitat)
    expect body.at.length() > 4.5
  }

  expect (body.at - vec2(20, 0)).length() <= 2 and body.speed < 0.001
}
