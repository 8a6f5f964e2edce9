import ../rules/beat { ticks_per_second }
import ./habitat { Habitat }
import ./pond { Pond }

// A habitat with no pads and nobody in it.
pub fn empty_water() -> Habitat {
  var habitat = Habitat(1)
  habitat.pads.clear()
  habitat
}

pub fn run_for(edit pond: Pond, seconds: Int) {
  for _ in 0..seconds * ticks_per_second { pond.step() }
}

// Returns false if it doesn't come true within that many seconds.
pub fn run_until(edit pond: Pond, seconds: Int, is_done: fn(Pond) -> Bool) -> Bool {
  for _ in 0..seconds * ticks_per_second {
    pond.step()
    if is_done(pond) { return true }
  }

  false
}
