// Lily pads, which sway on their stems and shoulder each other aside.
import math { tau }
import random { Rng }
import shading { Vec2, direction }
import ../rules/roster { pad_count }
import ./shore { between }

// A pad that's dragged hard into another could slide under its caller, so pads that overlap by this
// much are shoved apart again within the same tick.
const deepest_overlap: F32 = 1.5
const most_shoves = 20

// `root` is the place that the stem draws the pad back to.
pub data Pad { at: Vec2, root: Vec2, radius: F32, angle: F32 }

pub fn Pad.covers(self, place: Vec2) -> Bool { (@at - place).length() < @radius }

// Each pad goes in the roomiest of a few random places, which spreads them without making a grid.
pub fn plant(edit rng: Rng) -> List<Pad> {
  var pads = List<Pad>()
  for _ in 0..pad_count {
    var at = shore.random_place(edit rng, 6.5)
    for _ in 0..25 {
      other = shore.random_place(edit rng, 6.5)
      if room_at(other, pads) > room_at(at, pads) { at = other }
    }

    radius = between(edit rng, 3.9, 5)
    pads.push(Pad { at, root: at, radius, angle: between(edit rng, 0, tau) })
  }

  pads
}

// The distance to the edge of the nearest pad, which is negative on one.
pub fn room_at(at: Vec2, pads: [Pad]) -> F32 {
  pads.map(pad => (pad.at - at).length() - pad.radius).min() else 100
}

pub fn step(edit pads: [Pad], time: F32) {
  for edit pad in pads {
    sway = direction(time * 0.21 + pad.radius * 40) * 1.6
    pad.at += (pad.root + sway - pad.at) * 0.0007
    pad.angle += sway.x * 0.0002
  }

  for _ in 0..most_shoves {
    overlap = separate(edit pads)
    for edit pad in pads { pad.at = shore.keep_afloat(pad.at, pad.radius) }
    if overlap < deepest_overlap { break }
  }
}

// Returns the deepest overlap that it found.
fn separate(edit pads: [Pad]) -> F32 {
  var deepest: F32 = 0
  for a in 0..pads.size {
    for b in 0..a {
      apart = pads[a].at - pads[b].at
      reach = pads[a].radius + pads[b].radius
      if apart.length_squared() >= reach * reach { continue }

      // Two pads in exactly the same place still need a way to part.
      push = (apart.normalize() else direction(F32(a))) * ((reach - apart.length()) * 0.35)
      pads[a].at += push
      pads[b].at -= push
      deepest = max(deepest, reach - apart.length())
    }
  }

  deepest
}
