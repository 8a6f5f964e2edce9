import shading { vec2 }
import ../draw/lens { Lens }

// The pond has six pixels to a unit, and the press is in the middle of it.
fn pressed_by(device: Device, has_missed: Bool = false) -> Press {
  viewport = Viewport { size: vec2(960, 600), lens: Lens(960, 600) }
  Press { device, has_missed, landing: Landing { pixel: vec2(480, 300), viewport } }
}

test "a finger is ignored for ten pixels, and beyond them it drags even if it comes back" {
  var press = pressed_by(:finger(2))
  expect press.move_to(vec2(486, 308)) is :ignored
  expect press.move_to(vec2(491, 300)) is :drag and press.move_to(vec2(480, 300)) is :drag
}

test "a finger that has missed is ignored however far it goes" {
  var press = pressed_by(:finger(2), has_missed: true)
  expect press.move_to(vec2(700, 300)) is :ignored
}

test "a mouse trembles for a unit and a half and then drags, whether or not it has missed" {
  var press = pressed_by(:mouse(1), has_missed: each(false, true))
  expect press.move_to(vec2(486, 300)) is :tremble(at) and (at - vec2(1, 0)).length() < 0.001
  expect press.move_to(vec2(490, 300)) is :drag and press.move_to(vec2(480, 300)) is :drag
}
