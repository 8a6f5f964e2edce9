// Decoys, which are clockwork toys. One takes over the moment of the loudest caller who's near it,
// and then keeps to that moment whatever the frogs do, until the viewer winds it.
import math { tau }
import shading { Vec2, direction }
import ../rules/beat { Phase, period }
import ../rules/hearing
import ../rules/roster { Call, Voice }
import ./body { nudge }
import ./habitat { Habitat, last_heard, only_affects, spot_of }
import ./shore

pub const decoy_radius: F32 = 4.2
const power = 240

pub type Decoy {
  pub readonly id: Int,
  pub at: Vec2,
  pub readonly heading: F32,
  pub readonly phase: Phase,
  pub readonly last_call: Size? = none,
}

pub fn Decoy.new(id: Int, dropped_at: Vec2, edit habitat: Habitat) -> Decoy {
  at = shore.keep_afloat(dropped_at, decoy_radius)
  victim = habitat.air
    .filter(call => call.voice is :male(_))
    .max_by(call => hearing.loudness(call, spot_of(at)))
  phase = beat.phase_of(victim?.start else (habitat.now + 1))
  habitat.splash(at, 12)
  Decoy { id, at, heading: habitat.between(0, tau), phase }
}

// Its moment becomes that of the next tick, so it calls at once.
pub fn Decoy.wind(edit self, now: Size) { @phase = beat.phase_of(now + 1) }

// If a decoy has called, that was in the latest round, and it's still in the air. It was at its own
// moment, unless it has just been wound. `next` is the first tick at which it hasn't had its turn.
spec fn Decoy.is_on_time(self, habitat: Habitat, next: Int) -> Bool {
  heard = last_heard(habitat.air, :decoy(@id))
  start = @last_call else return heard is none
  heard == start
    and start < next <= start + period
    and (start % period == @phase or next % period == @phase)
}

// Each is on time, and has a voice of its own.
pub spec fn are_in_order(decoys: [Decoy], habitat: Habitat, next: Int) -> Bool {
  every k, decoy in decoys {
    decoy.is_on_time(habitat, next) and every earlier in 0..k { decoys[earlier].id < decoy.id }
  }
}

pub fn step(edit decoys: [Decoy], floats: [Vec2], edit habitat: Habitat) {
  spec now = old habitat.now
  proved require are_in_order(decoys, habitat, habitat.now)
  claim habitat.now == now and are_in_order(decoys, habitat, now + 1)
  claim every k, decoy in decoys {
    decoy.id == old decoys[k].id and decoy.phase == old decoys[k].phase
  }

  claim every decoy in decoys { (decoy.last_call == now) == (now % period == decoy.phase) }
  claim identical(habitat.roster, old habitat.roster)
  claim every voice: Voice {
    decoys.any(decoy => voice == :decoy(decoy.id))
      or last_heard(habitat.air, voice) == last_heard(old habitat.air, voice)
  }

  for done, edit decoy in decoys {
    invariant every k in 0..decoys.size {
      decoys[k].is_on_time(habitat, if k < done { now + 1 } else { now })
    }

    decoy.step(floats, edit habitat)
  }
}

// `floats` is where all the decoys are. A nudge from its own place is nothing.
pub fn Decoy.step(edit self, floats: [Vec2], edit habitat: Habitat) {
  proved require @is_on_time(habitat, habitat.now)
  claim @is_on_time(habitat, habitat.now + 1) and @id == old @id and @phase == old @phase
  claim (@last_call == habitat.now) == (habitat.now % period == @phase)
  claim only_affects(:decoy(@id), old habitat, habitat)

  here = @at
  for other in floats { @at += nudge(here, other, 2 * decoy_radius) }
  for pad in habitat.pads { @at += nudge(@at, pad.at, pad.radius + decoy_radius) }

  // It drifts in a small circle, which also parts two that were dropped in the very same place.
  @at = shore.keep_afloat(@at + direction(@heading) * 0.001, decoy_radius)
  @heading = (@heading + 0.002) % tau

  if beat.phase_of(habitat.now) == @phase {
    habitat.sound(Call.of_decoy(@id, habitat.now, spot_of(@at), power))
    @last_call = habitat.now
  }
}
