// Decoys, which are clockwork toys. One takes over the moment of the loudest caller who's near it,
// and then keeps to that moment whatever anyone else does.
import math { tau }
import shading { Vec2, direction }
import ../rules/beat { Phase }
import ../rules/hearing
import ../rules/roster { Call }
import ./body { nudge }
import ./habitat { Habitat, only_affects, spot_of }
import ./shore

pub const decoy_radius: F32 = 4.2
const power = 240

pub type Decoy {
  pub readonly id: Int,
  pub at: Vec2,
  pub readonly heading: F32,
  pub readonly phase: Phase,
  pub readonly last_call: Size? = none,
}

pub fn Decoy.new(id: Int, at: Vec2, edit habitat: Habitat) -> Decoy {
  victim = habitat.air
    .filter(call => call.voice is :male(_))
    .max_by(call => hearing.loudness(call, spot_of(at)))
  phase = beat.phase_of(victim?.start else (habitat.now + 1))
  habitat.splash(at, 12)
  Decoy { id, at, heading: habitat.between(0, tau), phase }
}

// `floats` is where all the decoys are. A nudge from its own place is nothing.
pub fn Decoy.step(edit self, floats: [Vec2], edit habitat: Habitat) {
  claim only_affects(:decoy(@id), old habitat, habitat)

  here = @at
  for other in floats { @at += nudge(here, other, 2 * decoy_radius) }
  for pad in habitat.pads { @at += nudge(@at, pad.at, pad.radius + decoy_radius) }

  // It drifts in a small circle, which also parts two that were dropped in the very same place.
  @at = shore.keep_afloat(@at + direction(@heading) * 0.001, decoy_radius)
  @heading = (@heading + 0.002) % tau

  if beat.phase_of(habitat.now) == @phase {
    habitat.sound(Call.of_decoy(@id, habitat.now, spot_of(@at), power))
    @last_call = habitat.now
  }
}
