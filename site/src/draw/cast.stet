// How each kind of frog looks at this moment.
import math { pi }
import shading { fract, rgb, saturate, sin, sqrt }
import ../pond/habitat { Habitat }
import ../pond/males { Male }
import ../pond/pond { Pond }
import ../rules/beat { call_ticks }
import ../rules/roster { full_reserve }
import ./figure { Figure }
import ./hues

// Those in the water come first, so that those on pads and in the air are drawn over them.
pub fn figures(pond: Pond) -> List<Figure> {
  pond.males.map(male => of_male(male, pond.habitat)).sorted_by(figure => figure.lift - figure.sunk)
}

// A strong voice goes with a large body, and he grows thin as he spends his reserve.
fn of_male(male: Male, habitat: Habitat) -> Figure {
  power = F32(male.song.power)
  Figure {
    at: male.at,
    heading: male.heading,
    size: 0.8 + power * 0.003,
    skin: rgb(0.22, 0.46, 0.08).mix(rgb(0.36, 0.48, 0.1), fract(power * 0.37)),
    accent: hues.of_phase(male.song.phase()),
    sacs: male.song.last_call.map(start => swelling(habitat.now - start)) else 0,
    girth: F32(habitat.roster.reserve_of(male.song.singer)) / F32(full_reserve),
  }
}

// The sacs fill quickly, and take a little longer than the call to empty.
fn swelling(ticks_since_call: Int) -> F32 {
  progress = saturate(F32(ticks_since_call + 1) / F32(call_ticks + 12))
  saturate(sin(sqrt(progress) * pi) * 1.1)
}
