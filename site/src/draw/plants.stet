// The sedges and ferns on the bank, and the water lilies in the shallows. They're only scenery.
// Each is a rosette of blades, and a petal is just a short, pale blade.
import gpu
import math { pi, tau }
import random { Rng }
import shading { Quad, Rgb, Rgba, Vec2, abs, black, direction, exp, fract, rgb, sin, smoothstep }
import ../pond/shore { between }
import ./night { Night }

// `span` goes from its root to its tip, and `curl` is how far the tip bends aside. `fronds` is the
// number of leaflets on each side, which is 0 for a smooth blade.
pub data Blade { root: Vec2, span: Vec2, width: F32, color: Rgb, curl: F32 = 0, fronds: F32 = 0 }

// These live on the GPU, so they have to be made again if it's lost.
pub data Plants { flowers: gpu.Buffer<Blade>, bank: gpu.Buffer<Blade> }

pub fn Plants.new() -> Plants {
  Plants { flowers: gpu.Buffer.of(flowers()), bank: gpu.Buffer.of(bank()) }
}

// The place in this direction from the pond's middle that's `depth` from the water's edge.
fn by_the_shore(angle: F32, depth: F32) -> Vec2 {
  shore.keep_afloat(direction(angle) * shore.half_size * 3, depth)
}

// ## Growing

pub fn flowers() -> List<Blade> {
  var rng = random.new(3), petals = List<Blade>()
  for k in 0..9 {
    at = by_the_shore(F32(k) * 2.4 + 0.5, between(edit rng, 2.5, 3.5))
    size = between(edit rng, 2.3, 3.1)
    outer = rgb(1, 0.3, 0.5).mix(rgb(0.9, 0.7, 0.8), between(edit rng, 0, 1))
    add_whorl(edit petals, at, 11, size, outer * 0.6)
    add_whorl(edit petals, at, 8, size * 0.76, outer.mix(rgb(1, 0.9, 0.9), 0.5))
    add_whorl(edit petals, at, 6, size * 0.52, rgb(1.3, 1.1, 1))
    add_whorl(edit petals, at, 9, size * 0.26, rgb(2.6, 1.4, 0.1))
  }

  petals
}

fn add_whorl(edit petals: List<Blade>, at: Vec2, count: Int, length: F32, color: Rgb) {
  for k in 0..count {
    span = direction(F32(k) * tau / F32(count) + length * 9) * length
    petals.push(Blade { root: at, span, width: length * 0.2, color })
  }
}

// The far rosettes come first, and are darker, so the bank falls away into the night.
pub fn bank() -> List<Blade> {
  var rng = random.new(5), blades = List<Blade>()
  for k in reverse 0..230 {
    inland = 2.5 + (F32(k) / 230).powi(2) * 36
    at = by_the_shore(F32(k) * 2.4, -inland)
    shade = exp(inland * -0.06) * between(edit rng, 0.55, 1.3)
    if k > 30 and k % 3 == 0 {
      add_fern(edit blades, at, shade, edit rng)
    } else {
      add_sedge(edit blades, at, shade, edit rng)
    }
  }

  blades
}

fn add_sedge(edit blades: List<Blade>, at: Vec2, shade: F32, edit rng: Rng) {
  size = between(edit rng, 4.5, 9)
  for _ in 0..15 {
    blades.push(Blade {
      root: at,
      span: direction(between(edit rng, 0, tau)) * (size * between(edit rng, 0.5, 1)),
      width: between(edit rng, 0.16, 0.3),
      color: rgb(0.025, 0.1, 0.055).mix(rgb(0.09, 0.15, 0.045), between(edit rng, 0, 1)) * shade,
      curl: between(edit rng, -1.8, 1.8),
    })
  }
}

fn add_fern(edit blades: List<Blade>, at: Vec2, shade: F32, edit rng: Rng) {
  for k in 0..7 {
    length = between(edit rng, 6, 9.5)
    blades.push(Blade {
      root: at,
      span: direction(F32(k) * 2.4 + at.x) * length,
      width: length * 0.16,
      color: rgb(0.025, 0.13, 0.075) * (shade * between(edit rng, 0.7, 1.2)),
      curl: between(edit rng, -1.2, 1.2),
      fronds: 13,
    })
  }
}

// ## Drawing

fn Blade.bend(self, time: F32) -> F32 {
  @curl * (1 + sin(time * 0.8 + @root.x * 0.09 + @span.y * 0.2) * 0.25)
}

pub fn Blade.quad(self, time: F32) -> Quad {
  sideways = @span.perpendicular().normalize_or_zero()
  bend = @bend(time)
  center = @root + @span * 0.5 + sideways * (bend * 0.5)
  Quad { center, across: @span * 0.5, down: sideways * (abs(bend) * 0.5 + @width + 0.4) }
}

pub fn Blade.color_at(self, at: Vec2, night: Night) -> Rgba? {
  sideways = @span.perpendicular().normalize_or_zero()
  along = ((at - @root).dot(@span) / @span.length_squared()).clamp(0, 1)
  across = (at - @root).dot(sideways) - @bend(night.time) * along * along
  leaflet = abs(fract(along * @fronds - abs(across) * 0.45) - 0.5) * 2
  outline =
    @width * sin(along.pow(0.8) * pi) * (if @fronds > 0 { smoothstep(1, 0.25, leaflet) } else { 1 })
  outside = abs(across) - outline
  if outside > 0.35 { return none }

  // It's folded along its middle, so one half catches the moon.
  slope = sideways * smoothstep(-0.1, 0.1, across) * 1.2 - sideways * 0.6
  lit = @color * night.light(at, slope) * (0.35 + along * 0.85)
  blade = night.coverage(outside)
  shadow = smoothstep(0.35, 0, outside) * smoothstep(1, 0.8, along) * 0.35
  black.mix(lit, blade).with_alpha(max(blade, shadow))
}
