import shading { Vec2, vec2 }
import ../rules/beat { ticks_per_second }
import ./habitat { Habitat }
import ./males { Male }
import ./pads
import ./pond { Pond }
import ./shore

// As the first pond begins, no pad or frog is near this place, so a tap there drops a decoy.
pub const open_water: Vec2 = vec2(-24, 0)

// A habitat with no pads and nobody in it.
pub fn empty_water() -> Habitat {
  var habitat = Habitat(1)
  habitat.pads.clear()
  habitat
}

pub fn run_for(edit pond: Pond, seconds: Int) {
  for _ in 0..seconds * ticks_per_second { pond.step() }
}

// Returns false if it doesn't come true within that many seconds.
pub fn run_until(edit pond: Pond, seconds: Int, is_done: fn(Pond) -> Bool) -> Bool {
  for _ in 0..seconds * ticks_per_second {
    pond.step()
    if is_done(pond) { return true }
  }

  false
}

// The place that's farthest from any pad, frog or bank.
pub fn open_water_in(pond: Pond) -> Vec2 {
  frogs = pond.males.map(male => male.body.at) + pond.females.map(female => female.body.at)
  grid = List.filled_by(70 * 40, k => vec2(F32(k % 70 - 35), F32(k / 70 - 20)) * 2)
  grid.max_by(at => {
    from_frogs = frogs.map(frog => (frog - at).length()).min() else 100
    min(min(pads.room_at(at, pond.habitat.pads), shore.depth(at)), from_frogs)
  }) else panic("the grid isn't empty")
}

// The silent males who are far enough from any pad that a press near one isn't on the pad.
pub fn swimmers_in_the_open(pond: Pond) -> List<Male> {
  pond.males.filter(
    male => male.role is :waiting(_) and pads.room_at(male.body.at, pond.habitat.pads) > 2
  )
}
