test "the whole pond shows in a window of any shape" {
  (width, height) = each((1280, 800), (390, 844), (3000, 600), (700, 700), (0, 0))
  lens = Lens(F32(width), F32(height))
  corner = lens.place_under(vec2(1, 1))
  expect corner.x > shore.half_size.x and corner.y > shore.half_size.y
  expect lens.place_under(vec2(0, 0)) == corner * -1
}

test "the top of a tall window is the left end of the pond" {
  expect Lens(400, 640).place_under(vec2(0.5, 0)) == vec2(-80, 0)
}

test "the water fills a room from end to end, and the rest of the window is bank" {
  lens = Lens(400, 640, room: vec2(400, 480))
  expect (lens.place_under(vec2(0.5, 0)) - vec2(-80.7, 0)).length() < 0.01
  expect (lens.place_under(vec2(0.5, 0.75)) - vec2(80.7, 0)).length() < 0.01
  expect (lens.place_under(vec2(1, 1)) - vec2(134.5, 67.25)).length() < 0.01
}
