// Eggs, and the tadpoles that hatch from them. They're a record of who has been heard, since they
// keep the color that their father was calling in.
import math { tau }
import shading { Vec2, direction, noise, vec2 }
import ../rules/beat { Phase, ticks_per_second }
import ./body { angle_of }
import ./habitat { Habitat }
import ./shore

const clutch_size = 11
pub const hatching_ticks = 14 * ticks_per_second

// By this age a tadpole has gone down to the bottom, out of sight.
pub const last_tick = 85 * ticks_per_second

// `phase` is none if the father was a silent male.
pub data Young { at: Vec2, heading: F32, seed: F32, laid: Size, phase: Phase? }

// The eggs lie in a sunflower's spiral, and each will swim straight out from it.
pub fn clutch(at: Vec2, phase: Phase?, edit habitat: Habitat) -> List<Young> {
  List.filled_by(clutch_size, k => {
    heading = (F32(k) * 2.4).floor_mod(tau)
    place = at + direction(heading) * ((F32(k) + 0.3).sqrt() * 0.62)
    Young { at: place, heading, seed: habitat.between(0, 100), laid: habitat.now, phase }
  })
}

pub fn step(edit brood: List<Young>, habitat: Habitat) {
  brood.retain(young => habitat.now - young.laid < last_tick)
  for edit young in brood {
    if habitat.now - young.laid >= hatching_ticks { young.swim(habitat.time()) }
  }
}

// It darts and dawdles by turns.
fn Young.swim(edit self, time: F32) {
  @heading += (noise(vec2(@seed, time * 0.7)) - 0.5) * 0.1
  @at += direction(@heading) * (0.012 + noise(vec2(@seed + 50, time)).powi(3) * 0.12)
  if shore.depth(@at) < 2 { @heading = angle_of(@at * -1) }
}
