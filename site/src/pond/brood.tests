test "eggs lie still, hatch, swim about inside the pond, and are gone in the end" {
  var habitat = Habitat(1), brood = clutch(vec2(60, 10), 40, edit habitat)
  eggs = copy brood
  while not brood.is_empty() {
    expect brood.size == clutch_size and (brood == eggs) == (habitat.now < hatching_ticks)
    expect brood.all(young => shore.depth(young.at) > 1 and young.phase == 40)
    habitat.step()
    step(edit brood, habitat)
  }

  expect habitat.now == last_tick
}
