// Everything that lives in the pond, moved on a tick at a time. Nothing here draws.
import random { Rng }
import ../rules/beat
import ./pads { Pad }

pub type Pond { pub readonly now: Size = 0, pub readonly pads: List<Pad>, rng: Rng }

// The same seed always gives the same night.
pub fn Pond.new(seed: Int) -> Pond {
  var rng = random.new(seed)
  Pond { pads: pads.plant(edit rng), rng }
}

// In seconds. It starts over after a few hours, before an F32 is too coarse to animate by.
pub fn Pond.time(self) -> F32 { F32(@now % 1_000_000) / F32(beat.ticks_per_second) }

pub fn Pond.step(edit self) {
  @now += 1
  pads.step(edit @pads, @time())
}
