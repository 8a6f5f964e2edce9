fn are_apart(pads: [Pad], slack: F32) -> Bool {
  for a, pad in pads {
    if room_at(pad.at, pads[..a]) < pad.radius - slack { return false }
  }

  true
}

test "pads are planted in the water, with room between them" {
  var rng = random.new(each(0..20))
  pads = plant(edit rng)
  expect pads.size == pad_count and are_apart(pads, 0)
  expect pads.all(pad => shore.depth(pad.at) > pad.radius)
}

test "pads that are piled in one place spread out" {
  var rng = random.new(1), pads = plant(edit rng)
  for edit pad in pads { pad.at = Vec2.zero() }
  for _ in 0..200 { step(edit pads, 0) }
  expect are_apart(pads, 0.2)
}

test "a pad that's thrown far up the bank slides back in" {
  var rng = random.new(1), pads = plant(edit rng)
  pads[0].at = direction(F32(each(0..12))) * 900
  step(edit pads, 0)
  expect shore.depth(pads[0].at) > pads[0].radius - 0.1
}
