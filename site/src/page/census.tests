import ../pond/helpers { open_water, run_for }

test "callers in the same slot are stacked, and others aren't" {
  var dots = List<Dot>()
  for phase in [40, 80, 41, 43, 44] { add_dot(edit dots, phase, false) }
  expect dots.map(dot => dot.rank) == [0, 0, 1, 2, 0]
}

test "a decoy is on the dial, but isn't counted as a frog" {
  var pond = Pond(1)
  before = Census.of(pond)
  pond.drop_decoy(open_water)
  after = Census.of(pond)
  expect Census { ..after, dots: before.dots } == before and after.calling + after.silent == 30
  expect after.dots.size == after.calling + 1 and after.dots.count(dot => dot.is_decoy) == 1
}

// Frogs come and go all the time in a whole pond, so it's never quite settled.
test "an undisturbed pond has three teams more often than not" {
  var pond = Pond(each(1..=3)), counts = List<Int>()
  for _ in 0..40 {
    run_for(edit pond, 5)
    counts.push(Census.of(pond).teams.size)
  }

  expect counts.count(count => count == 3) > 20
}
