// The small bright things that hang over the pond.
import math { tau }
import shading { Vec2, direction, exp, rgb, saturate, sin, smoothstep, white }
import ../pond/decoys { decoy_radius }
import ../pond/females { Female }
import ../pond/fireflies { Firefly }
import ../pond/habitat { place_of }
import ../pond/pond { Pond }
import ../rules/beat { call_ticks, period }
import ../rules/roster { Call }
import ./hues
import ./streak { Streak }

const firefly_light = rgb(2.2, 2.3, 0.35)
const tongue_pink = rgb(0.9, 0.22, 0.28)
const spring_sparks = 80

pub fn streaks(pond: Pond) -> List<Streak> {
  var streaks = List<Streak>()
  for fly in pond.fireflies { add_firefly(edit streaks, fly, pond) }
  for female in pond.females {
    if female.errand is :seeking { add_bearing(edit streaks, female, pond.habitat.now) }
    add_muddle(edit streaks, female, pond.habitat.now)
  }

  if pond.winding() is some(decoy) { streaks.append(spring(decoy.at, pond.habitat.now)) }
  streaks
}

// A spring of sparks turns around a decoy that's being wound, in the color that it would take. It's
// wide enough to show around a finger.
pub fn spring(middle: Vec2, now: Size) -> List<Streak> {
  phase = beat.phase_of(now + 1)
  List.filled_by(spring_sparks, k => {
    along = F32(k) / F32(spring_sparks)
    way = direction((F32(phase) / F32(period) - along * 2) * tau)
    at = middle + way * (decoy_radius + 1 + along * 7)
    Streak { from: at, to: at, radius: 0.36, color: hues.of_phase(phase) * 1.6, halo: 1 }
  })
}

// A dotted line runs to the call that she steers by. It flares each time that she hears it clearly.
fn add_bearing(edit streaks: List<Streak>, female: Female, now: Size) {
  call = female.ear.bearing?.call else return
  (from, caller) = (female.body.at, place_of(call.at))
  way = (caller - from).normalize_or_zero()
  flare = 0.45 + exp(F32(now - call.start - call_ticks) * -0.04) * 1.6
  color = hues.of_phase(beat.phase_of(call.start)).mix(white, 0.15) * flare
  streaks.push(Streak {
    from: from + way * 3.4,
    to: caller - way * 3,
    radius: 0.17,
    color,
    is_dotted: true,
  })
}

// A line runs in to a caller from each neighbor whom he tracks, and flares as that neighbor calls.
pub fn attention(listener: Vec2, tracked: [Call], now: Size) -> List<Streak> {
  tracked.map(call => {
    neighbor = place_of(call.at)
    way = (listener - neighbor).normalize_or_zero()
    color =
      hues.of_phase(beat.phase_of(call.start)) * (0.9 + exp(F32(now - call.start) * -0.05) * 2.5)
    Streak { from: neighbor + way * 3, to: listener - way * 3, radius: 0.16, color, halo: 1 }
  })
}

// A cross with an open middle shows where the keys are pointing.
pub fn marker(at: Vec2) -> List<Streak> {
  List.filled_by(4, k => {
    way = direction(F32(k) * tau / 4)
    Streak { from: at + way * 1.6, to: at + way * 3.4, radius: 0.2, color: white * 1.5 }
  })
}

// A faint ring shows which frog the caption is following.
pub fn ring(at: Vec2) -> Streak {
  Streak { from: at, to: at, radius: 0.16, color: white * 0.25, orbit: 5.4 }
}

// Gray sparks circle her head after a call that she couldn't make out.
fn add_muddle(edit streaks: List<Streak>, female: Female, now: Size) {
  muddled_at = female.ear.muddled_at else return
  age = F32(now - muddled_at) / 100
  if age >= 1 { return }
  head = female.body.at + direction(female.body.heading) * 1.4
  for k in 0..5 {
    at = head + direction(F32(k) * tau / 5 + age * 7) * 2.7
    streaks.push(Streak { from: at, to: at, radius: 0.2, color: white * (1.4 * (1 - age * age)) })
  }
}

fn add_firefly(edit streaks: List<Streak>, fly: Firefly, pond: Pond) {
  now = pond.habitat.now
  var glow = smoothstep(0.1, 0.95, sin(pond.habitat.time() * 1.3 + fly.seed)) * 0.92 + 0.08
  if fly.caught is some(caught) {
    mouth = pond.males[caught.by].body.mouth()
    tip = mouth.mix(fly.at, saturate(F32(now - caught.tick + 1) / 5))
    streaks.push(Streak { from: mouth, to: tip, radius: 0.16, color: tongue_pink })
    glow = 1
  }

  color = firefly_light * (glow * saturate(F32(now - fly.born) / 90))
  streaks.push(Streak { from: fly.at, to: fly.at, radius: 0.17, color, halo: 2 })
}
