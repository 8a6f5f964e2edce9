import shading { vec2 }
import ../rules/beat { call_ticks, period }
import ../rules/roster { Call }
import ./habitat { spot_of }
import ./pond { Pond }

// Where a female ends up after ten seconds between two callers, with this lag between their calls.
fn swim_between_callers(lag: Size) -> Vec2 {
  var habitat = Habitat { ..Habitat(1), pads: [] }
  var female = Female { body: Body { at: Vec2.zero(), heading: 1.5, footing: :water }, arrived: 0 }
  for _ in 0..600 {
    habitat.step()
    now = habitat.now
    if now % period == 10 {
      habitat.sound(Call.of_decoy(0, now, spot_of(vec2(-25, 0)), 100))
    }

    if now % period == 10 + lag {
      habitat.sound(Call.of_decoy(1, now, spot_of(vec2(30, 0)), 100))
    }

    female.step([], edit habitat)
  }

  female.body.at
}

test "she swims to the nearer of two callers who take turns" {
  expect (swim_between_callers(60) - vec2(-25, 0)).length() < visiting_distance
}

test "she goes nowhere while they call over each other" {
  expect swim_between_callers(5) == Vec2.zero()
}

// This keeps its own record of the calls, and works out loudness afresh in floats.
test "in a whole pond, no bearing is ever from a call that another drowned out" {
  set_time_limit(2m)
  var pond = Pond(each(1, 2)), log = copy pond.habitat.air, bearings = 0
  for _ in 0..180 * ticks_per_second {
    before = copy pond.females
    pond.step()
    log.extend(pond.habitat.air.filter(call => call.start == pond.habitat.now))
    for female in pond.females {
      call = female.ear.bearing?.call else continue
      earlier = before.first_where(other => other.arrived == female.arrived) else continue
      if earlier.ear.bearing?.call == call { continue }
      bearings += 1
      expect pond.habitat.now == call.start + call_ticks
      for other in log {
        if other == call or (other.start - call.start).abs() >= call_ticks { continue }
        expect strength(call, earlier.body.at) > 1.9 * strength(other, earlier.body.at)
      }
    }
  }

  expect bearings > 100
}

fn strength(call: Call, at: Vec2) -> F32 {
  F32(call.power) / ((place_of(call.at) - at).length_squared() + 9)
}
