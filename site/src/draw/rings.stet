// Ripples. They're summed in a picture of their own, which holds their light and, in its alpha, the
// height of the water. Everything else then reads that picture.
import shading { Quad, Rgb, Rgba, Vec2, cos, exp, smoothstep }
import ../pond/habitat { Ripple, ripple_ticks }
import ./hues
import ./night { moonlight }

// `age` runs from 0.0 to 1.0.
pub data Ring { at: Vec2, radius: F32, age: F32, color: Rgb }

pub fn Ring.of(ripple: Ripple, now: Size) -> Ring {
  age = F32(now - ripple.born) / F32(ripple_ticks)
  Ring {
    at: ripple.at,
    radius: 1.5 + ripple.reach * (1 - (1 - age).pow(1.7)),
    age,
    color: ripple.phase.map(hues.of_phase) else (moonlight * 0.1),
  }
}

pub fn Ring.quad(self) -> Quad { Quad.square(@at, @radius + 1) }

// A bright crest leads, and fainter ones spread out behind it.
pub fn Ring.color_at(self, at: Vec2) -> Rgba? {
  behind = @radius - (at - @at).length()
  if behind < -1 { return none }

  spacing = 1.2 + @age * 1.1
  wave = cos(behind / spacing * 6.2832)
  envelope = smoothstep(-0.6, 0, behind) * exp(max(behind, 0) / spacing * -1.15)
  wash = smoothstep(-1, 0.3, behind) * exp(max(behind, 0) * -0.3) * 0.09

  // It swells as it clears the pad, so that it doesn't outshine the caller himself.
  strength = ((1 - @age).powi(3) * 1.35 + (1 - @age) * 0.08) * smoothstep(-0.02, 0.09, @age)
  crest = (wave * 0.5 + 0.5).powi(9) * envelope
  (@color * ((crest + wash) * strength)).with_alpha(wave * envelope * strength)
}
