// The shape of the pond. Places are measured from its middle, with y running down, in units of
// which a frog is about five long.
import random { Rng }
import shading { Vec2, sin, vec2 }

pub const half_size: Vec2 = vec2(75, 44)

// Roughly how far a place is from the water's edge. It's negative on the bank.
pub fn depth(at: Vec2) -> F32 {
  scaled = (at / half_size).abs()
  from_middle = (scaled.x.powi(3) + scaled.y.powi(3) + 0.0001).pow(1.0 / 3.0)
  bays = sin(at.x * 0.085 + 1) * 1.5 + sin(at.y * 0.13 + at.x * 0.05) * 1.6 + sin(at.x * 0.23) * 0.5
  (1 - from_middle) * half_size.y + bays
}

pub fn is_water(at: Vec2) -> Bool { depth(at) > 0 }

// The same place, or one nearer the middle if it's within `margin` of the bank.
pub fn keep_afloat(at: Vec2, margin: F32) -> Vec2 {
  if depth(at) >= margin { return at }

  // Each try would be exact if the shore had no bays.
  var moved = at
  for _ in 0..6 {
    moved *= (half_size.y - margin) / (half_size.y - depth(moved))
  }

  moved
}

// A random number from `low` to `high`.
pub fn between(edit rng: Rng, low: F32, high: F32) -> F32 { low + (high - low) * F32(rng.float()) }

// A random place that's at least `margin` from the bank.
pub fn random_place(edit rng: Rng, margin: F32) -> Vec2 {
  loop {
    at = vec2(between(edit rng, -1, 1), between(edit rng, -1, 1)) * half_size
    if depth(at) >= margin { return at }
  }
}
