// A caller's timing: he listens just before each call, and moves it toward the longest gap.
import shading { Vec2 }
import ../rules/beat { Phase, max_shift, period }
import ../rules/hearing { Neighbors }
import ../rules/roster { Call, MaleId, Power }
import ./habitat { Habitat, spot_of }

// `due` is the tick of his next call, and `last_call` that of the one before.
pub data Song { singer: MaleId, power: Power, due: Size = 0, last_call: Size? = none }

pub fn Song.phase(self) -> Phase { beat.phase_of(@due) }

pub fn Song.neighbors(self, at: Vec2, habitat: Habitat) -> Neighbors {
  hearing.neighbors(habitat.air, :male(@singer), spot_of(at), habitat.attention)
}

pub fn phases(calls: [Call]) -> List<Phase> { calls.map(call => beat.phase_of(call.start)) }

pub fn Song.aim(self, at: Vec2, habitat: Habitat) -> Phase {
  heard = @neighbors(at, habitat)
  beat.aim(@phase(), phases(heard.tracked), phases(heard.distant))
}

pub fn Song.step(edit self, at: Vec2, edit habitat: Habitat) {
  // This is the last moment at which he could still call as early as he's able to.
  if @last_call == habitat.now - period + max_shift {
    // With equal strides, two neighbors who dodge each other at once could swap places forever.
    stride = max_shift - habitat.rng.below(max_shift / 2)
    @due += beat.shift_toward(@phase(), @aim(at, habitat)).clamp(-stride, stride)
  }

  if habitat.now < @due { return }
  call = habitat.roster.call(@singer, habitat.now, spot_of(at), @power) else return
  habitat.sound(call)
  (@last_call, @due) = (habitat.now, habitat.now + period)
}
