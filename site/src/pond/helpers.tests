import shading { Vec2, vec2 }
import ../rules/beat { ticks_per_second }
import ../rules/roster { MaleId, PadId }
import ./habitat { Habitat }
import ./males { Male }
import ./pads
import ./pond { Pond }
import ./shore

// As the first pond begins, no pad or frog is near this place, so a tap there drops a decoy.
pub const open_water: Vec2 = vec2(-24, 0)

// A male of the first pond for tests that point at a caller, tap him or drag him. He's on this pad,
// far from `open_water`, and left alone he stays for 22 seconds or more. The test below checks
// that.
pub const steady_caller: MaleId = 0
pub const steady_pad: PadId = 0

// A pad of the first pond for tests that drag one. It's far from `open_water`, and from other pads,
// so it leaves bare water behind.
pub const lone_pad: PadId = 33

pub fn steady_caller_in(pond: Pond) -> Male { pond.males[steady_caller] }

// A habitat with no pads and nobody in it.
pub fn empty_water() -> Habitat {
  var habitat = Habitat(1)
  habitat.pads.clear()
  habitat
}

pub fn run_for(edit pond: Pond, seconds: Int) {
  for _ in 0..seconds * ticks_per_second { pond.step() }
}

// Returns false if it doesn't come true within that many seconds.
pub fn run_until(edit pond: Pond, seconds: Int, is_done: fn(Pond) -> Bool) -> Bool {
  for _ in 0..seconds * ticks_per_second {
    pond.step()
    if is_done(pond) { return true }
  }

  false
}

// The place that's farthest from any pad, frog or bank.
pub fn open_water_in(pond: Pond) -> Vec2 {
  frogs = pond.males.map(male => male.body.at) + pond.females.map(female => female.body.at)
  grid = List.filled_by(70 * 40, k => vec2(F32(k % 70 - 35), F32(k / 70 - 20)) * 2)
  grid.max_by(at => {
    from_frogs = frogs.map(frog => (frog - at).length()).min() else 100
    min(min(pads.room_at(at, pond.habitat.pads), shore.depth(at)), from_frogs)
  }) else panic("the grid isn't empty")
}

// The silent males who are far enough from any pad that a press near one isn't on the pad.
pub fn swimmers_in_the_open(pond: Pond) -> List<Male> {
  pond.males.filter(
    male => male.role is :waiting(_) and pads.room_at(male.body.at, pond.habitat.pads) > 2
  )
}

// If the first pond changes, this says which of the choices above has to be made again.
test "the first pond has the water, the caller and the pad that other tests count on" {
  var pond = Pond(1)
  (caller, pad) = (steady_caller_in(pond), copy pond.habitat.pads[lone_pad])
  expect shore.is_water(open_water) and pads.room_at(open_water, pond.habitat.pads) > 2
  expect pond.frog_at(open_water) is none
  expect [caller.body.at, pad.at].all(at => (at - open_water).length() > 50)
  expect pads.room_at(pad.at, pond.habitat.pads.filter(other => other != pad)) > pad.radius

  // He has made one call that isn't on the score. A reserve of two digits gives the longest
  // caption.
  expect pond.habitat.roster.accounts[steady_caller].calls == 1
  expect not run_until(edit pond, 22, now => {
    steady_caller_in(now).role is not :calling
      or now.habitat.roster.pad_of(steady_caller) != steady_pad
      or now.habitat.roster.reserve_of(steady_caller) < 10
  })
}
