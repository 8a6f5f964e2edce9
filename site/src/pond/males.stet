// The males, who call from the pads.
import math { tau }
import shading { Vec2 }
import ../rules/beat { period }
import ../rules/roster { MaleId, full_reserve }
import ./habitat { Habitat }
import ./song { Song }

pub data Male { at: Vec2, heading: F32, song: Song }

// Each begins at a random phase, so the teams form while the viewer watches.
pub fn Male.new(id: MaleId, edit habitat: Habitat) -> Male {
  habitat.roster.feed(id, full_reserve)
  _ = habitat.roster.take_pad(id, id)
  song = Song { singer: id, power: 70 + habitat.rng.below(70), due: 1 + habitat.rng.below(period) }
  Male { at: habitat.pads[id].at, heading: habitat.between(0, tau), song }
}

pub fn Male.step(edit self, edit habitat: Habitat) {
  pad = habitat.roster.pad_of(@song.singer) else return
  @at = habitat.pads[pad].at
  @song.step(@at, edit habitat)
}
