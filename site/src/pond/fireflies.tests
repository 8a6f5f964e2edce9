import ./helpers { run_for }
import ./pond { Pond }

// Puts a firefly beside one male, and returns how much his reserve grows.
fn offer_firefly(id: MaleId, distance: F32) -> Int {
  var habitat = Habitat(1), males = List<Male>()
  for other in 0..=id { males.push(Male(other, edit habitat)) }
  for edit male in males[..id] { male.next_meal = 1000 }
  var flies = [Firefly { at: males[id].body.at + vec2(0, distance), heading: 0, seed: 0, born: 0 }]
  before = habitat.roster.reserve_of(id)
  for _ in 0..20 {
    habitat.step()
    step(edit flies, edit males, edit habitat)
  }

  habitat.roster.reserve_of(id) - before
}

test "a silent male gains twelve calls from a firefly that's within reach" {
  expect offer_firefly(25, 4) == 12
  expect offer_firefly(25, 12) == 0
}

test "a caller is too busy to eat" { expect offer_firefly(0, 4) == 0 }

test "the chorus keeps going long after everyone's first reserve is spent" {
  set_time_limit(2m)
  var pond = Pond(each(1, 2))
  for _ in 0..60 {
    run_for(edit pond, 10)
    expect 10 <= pond.males.count(male => male.role is :calling) <= 28
  }

  expect pond.habitat.roster.accounts.all(account => account.calls > full_reserve)
}
