// What makes a decoy look like a toy: the ring that it floats in, and the key in its back.
import math { tau }
import shading { Quad, Rgba, Vec2, abs, black, direction, rgb, sin, smoothstep, vec2 }
import ../pond/decoys { Decoy, decoy_radius }
import ./night { Night }

pub data Toy { at: Vec2, heading: F32 }

pub fn Toy.of(decoy: Decoy) -> Toy { Toy { at: decoy.at, heading: decoy.heading } }

pub fn Toy.quad(self) -> Quad { Quad.square(@at, decoy_radius + 1.8) }

pub fn Toy.ring_at(self, at: Vec2, night: Night) -> Rgba {
  offset = (at - @at).rotate(direction(-@heading))
  across = (offset.length() - decoy_radius + 0.55) / 0.55
  stripe = smoothstep(-0.08, 0.08, sin(offset.y.atan2(offset.x + 0.0001) * 4 + tau / 4))
  paint = rgb(0.9, 0.07, 0.04).mix(rgb(0.95, 0.9, 0.8), stripe)
  lit = paint * night.light(at, (at - @at).normalize_or_zero() * across)
    * (1 - across * across * 0.5)
  ring = night.coverage((abs(across) - 1) * 0.55)
  black.mix(lit, ring).with_alpha(
    max(ring, smoothstep(decoy_radius + 1.2, decoy_radius - 0.2, offset.length()) * 0.75)
  )
}

// The key turns about the frog's spine, so its two loops narrow and widen.
pub fn Toy.key_at(self, at: Vec2, night: Night) -> Rgba {
  local = (at - @at).rotate(direction(-@heading))
  width = abs(sin(night.time * 1.6)) * 0.8 + 0.2
  loop_center = vec2(-2.9, 0.62)
  loops = (abs((vec2(local.x, abs(local.y) / width) - loop_center).length() - 0.5) - 0.2) * width
  shaft = max(abs(local.y) - 0.16, abs(local.x + 2.2) - 0.8)
  brass = rgb(1.3, 0.85, 0.22) * night.light(at, Vec2.zero()) * (0.7 + width * 0.8)
  brass.with_alpha(night.coverage(min(loops, shaft)))
}
