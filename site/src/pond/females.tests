import shading { vec2 }
import ../rules/beat { call_ticks, period }
import ../rules/roster { Call }
import ./helpers { empty_water, run_for, run_until }
import ./pond { Pond }

// Where a female ends up after ten seconds between two callers, with this lag between their calls.
fn swim_between_callers(lag: Size) -> Vec2 {
  var habitat = empty_water()
  var female = Female { body: Body { at: Vec2.zero(), heading: 1.5, footing: :water }, arrived: 0 }
  var males = List<Male>(), young = List<Young>()
  for _ in 0..600 {
    habitat.step()
    now = habitat.now
    if now % period == 10 {
      habitat.sound(Call.of_decoy(0, now, spot_of(vec2(-25, 0)), 100))
    }

    if now % period == 10 + lag {
      habitat.sound(Call.of_decoy(1, now, spot_of(vec2(30, 0)), 100))
    }

    female.step(edit males, edit young, edit habitat)
  }

  female.body.at
}

test "she swims to the nearer of two callers who take turns" {
  expect (swim_between_callers(60) - vec2(-25, 0)).length() < visiting_distance
}

test "she swims straight at the place that the call came from" {
  var habitat = empty_water(), males = List<Male>(), young = List<Young>()
  var female = Female {
    body: Body { at: vec2(45, -20), heading: 1.5, footing: :water },
    arrived: 0,
  }

  for _ in 0..1200 {
    habitat.step()
    if habitat.now % period == 10 {
      habitat.sound(Call.of_decoy(0, habitat.now, spot_of(vec2(45, 20)), 100))
    }

    female.step(edit males, edit young, edit habitat)
    expect (female.body.at.x - 45).abs() < 0.5
  }

  expect female.body.at.y > 20 - visiting_distance
}

test "she goes nowhere while they call over each other" {
  expect swim_between_callers(5) == Vec2.zero()
}

// This keeps its own record of the calls, and works out loudness afresh in floats.
test "in a whole pond, no bearing is ever from a call that another drowned out" {
  set_time_limit(2m)
  var pond = Pond(each(1, 2)), log = copy pond.habitat.air, bearings = 0
  for _ in 0..180 * ticks_per_second {
    before = copy pond.females
    pond.step()
    log.extend(pond.habitat.air.filter(call => call.start == pond.habitat.now))
    for female in pond.females {
      call = female.ear.bearing?.call else continue
      earlier = before.first_where(other => other.arrived == female.arrived) else continue
      if earlier.ear.bearing?.call == call { continue }
      bearings += 1
      expect pond.habitat.now == call.start + call_ticks
      for other in log {
        if other == call or (other.start - call.start).abs() >= call_ticks { continue }
        expect strength(call, earlier.body.at) > 1.9 * strength(other, earlier.body.at)
      }
    }
  }

  expect bearings > 100
}

fn strength(call: Call, at: Vec2) -> F32 {
  F32(call.power) / ((place_of(call.at) - at).length_squared() + 9)
}

test "a singer who's chosen leaves his pad, rides with her, and fathers eggs of his color" {
  var pond = Pond(1)
  expect run_until(edit pond, 90, now => now.habitat.tally.singers == 1)
  pairing = copy pond.females
      .filter_map(female => if female.errand is :spawning(it) { it } else { none })
      .last_where(pair => pair.phase is not none)
    else panic("she has just chosen")
  mate = pairing.mate
  expect pond.males[mate].role is :clasping and pond.habitat.roster.pad_of(mate) is none
  expect pairing.phase == pond.males[mate].song.phase()

  run_for(edit pond, 5)
  expect pond.females.any(female => (female.body.at - pond.males[mate].body.at).length() < 1.5)
  run_for(edit pond, 2)
  expect pond.males[mate].role is :waiting(_)
  expect pond.young.count(young => young.laid == pond.habitat.now and young.phase == pairing.phase)
    == 11
}

test "eggs have the color that their father has changed to while she made up her mind" {
  var habitat = Habitat(1), males = [Male(0, edit habitat)], young = List<Young>()
  (males[0].song.due, males[0].song.power, males[0].song.clarity) = (1, 250, 1)
  var female = Female { body: Body { ..males[0].body, footing: :water }, arrived: 0 }
  while female.errand is :seeking {
    habitat.step()
    males[0].step([], edit habitat)
    female.step(edit males, edit young, edit habitat)
  }

  males[0].song.due = 145
  while young.is_empty() {
    habitat.step()
    males[0].body.fly(edit habitat)
    female.step(edit males, edit young, edit habitat)
  }

  expect young.all(egg => egg.phase == 25)
}

test "she takes a good singer more often than a poor one" {
  var habitat = Habitat(1), males = [Male(0, edit habitat), Male(1, edit habitat)]
  (males[0].song.power, males[0].song.clarity) = (139, 1)
  (males[1].song.power, males[1].song.clarity) = (90, 1)
  var wins = [0, 0]
  for id, male in males {
    female = Female { body: male.body, arrived: 0 }
    for _ in 0..200 {
      if female.choice(:male(id), males, edit habitat) == id { wins[id] += 1 }
    }
  }

  expect wins[0] > 2 * wins[1] > 0
}

test "singers win most of the females, and silent males some" {
  set_time_limit(2m)
  var pond = Pond(each(1, 2))
  run_for(edit pond, 480)
  tally = pond.habitat.tally
  expect tally.singers > tally.silent_males >= 3
}
