// Lily pads.
import math { pi }
import shading { Quad, Rgba, Vec2, abs, black, direction, fract, noise, rgb, sin, smoothstep }
import ../pond/pads { Pad }
import ./night { Night, moonward }

pub fn quad(pad: Pad) -> Quad { Quad.square(pad.at, pad.radius + 2) }

pub fn color_at(pad: Pad, at: Vec2, night: Night) -> Rgba {
  offset = at - pad.at
  local = offset.rotate(direction(-pad.angle))
  (from_middle, angle) = (offset.length() / pad.radius, local.y.atan2(local.x + 0.0001))
  edge = pad.radius * (1 + sin(angle * 7 + pad.radius * 50) * 0.014 + sin(angle * 2) * 0.025)
  notch = (local.x - pad.radius * 0.15) * 0.2 - abs(local.y) + from_middle.powi(12) * 0.3
  leaf = night.coverage(max(offset.length() - edge, notch))

  // The veins fan out from the stem, and the leaf puffs up between them and curls at its rim.
  between_veins = fract(angle * (7.5 / pi) + noise(local * 0.5 + pad.radius * 9) * 0.35) - 0.5
  vein = smoothstep(0.13, 0, abs(between_veins) * offset.length() * 0.42) * (1.1 - from_middle)
  outward = offset.normalize_or_zero()
  rim = smoothstep(0.84, 0.98, offset.length() / edge)
  slope = outward.perpendicular() * (sin(between_veins * 2 * pi) * from_middle * 0.16)
    - outward * (rim * 0.7)

  green = rgb(0.012, 0.06, 0.036).mix(rgb(0.03, 0.07, 0.026), fract(pad.radius * 37))
  mottled = green * (0.7 + noise(local * 0.9 + pad.radius * 20) * 0.35 + from_middle * 0.2)
  color = (mottled + green * vein).mix(rgb(0.07, 0.11, 0.05), rim * 0.6) * night.light(at, slope)
  shadow = smoothstep(1.2, -0.8, (offset + moonward * 0.7).length() - pad.radius) * 0.7
  black.mix(color, leaf).with_alpha(max(leaf, shadow))
}
