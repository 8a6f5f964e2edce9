// The water, with the bed that shows through it and the sky that it reflects, and the bank.
import shading { Rgb, Vec2, direction, exp, floor, mix, noise, random, rgb, sin, smoothstep, vec2 }
import ../pond/shore
import ./night { Night, moon_at, moonlight }

const deep_water = rgb(0.0012, 0.004, 0.011)
const shallow_water = rgb(0.002, 0.014, 0.02)

pub fn color_at(at: Vec2, night: Night) -> Rgb {
  swell = night.swell(at)
  slope = breeze(at, night.time) + swell * 0.9
  depth = shore.depth(at) + (noise(at * 0.35) - 0.5) * 1.6
  if depth < -1 { return bank(at, depth, night) }

  shallows = exp(-max(depth, 0) * 0.13)
  water = deep_water.mix(shallow_water, shallows * 0.8 + noise(at * 0.06) * 0.15)
    + bed(at + slope * 2) * (0.06 + shallows)
    + sky(at + slope * 5, night.time) * smoothstep(0, 7, depth)
    + night.call_light(at, 0) * (0.8 + noise(at * 0.45 + night.time * 0.3) * 0.5)
  lapping = exp(-(depth - 0.35 - slope.x).powi(2) * 14) * noise(at * 0.2 + night.time * 0.2)
  bank(at, depth, night).mix(water + moonlight * (lapping * 0.03), smoothstep(-0.25, 0.25, depth))
}

// How the wind tilts the surface.
fn breeze(at: Vec2, time: F32) -> Vec2 {
  gust = noise(at * 0.11 + vec2(time * 0.12, 0))
  vec2(sin(at.y * 1.3 + gust * 11 + time * 1.1), sin(at.x * 0.6 + at.y * 0.9 - gust * 8 - time))
    * (0.02 + gust * 0.05)
}

// Three random numbers for the square of a grid that a place is in.
fn cell_randoms(at: Vec2) -> (F32, F32, F32) {
  seed = (floor(at.x) * 3 + floor(at.y) * 3001).to_int_clamped(-9_000_000, 9_000_000)
  (random(seed), random(seed + 1), random(seed + 2))
}

fn from_cell_middle(at: Vec2) -> Vec2 { at - at.map(floor) - 0.5 }

// Pebbles, which lie in drifts. The grid is bent so that its rows don't show.
fn bed(at: Vec2) -> Rgb {
  drift = noise(at * 0.16)
  grid = at.rotate(direction(0.5)) * 0.5 + vec2(drift, noise(at * 0.3)) * 1.3
  (size, tone, _) = cell_randoms(grid)
  offset = from_cell_middle(grid)
  pebble = smoothstep(0.08, -0.08, offset.length() - 0.16 - size * 0.26)
  rgb(0.007, 0.02, 0.022)
    * (pebble * (0.5 + tone + offset.x - offset.y) * smoothstep(0.2, 0.7, drift))
}

fn sky(at: Vec2, time: F32) -> Rgb {
  from_moon = (at - moon_at).length()
  wind = at * vec2(0.03, 0.055) + vec2(time * 0.018, 0)
  cloud = smoothstep(0.35, 0.85, noise(wind) * 0.65 + noise(wind * 2.7) * 0.35)
  seas = mix(0.55, 1, smoothstep(0.3, 0.65, noise(at * 0.5) * 0.7 + noise(at * 1.3) * 0.3))
  moon = smoothstep(4.6, 4.3, from_moon) * seas * (0.75 - cloud * 0.45)
  halo = exp(from_moon * -0.22) * 0.1 + exp(from_moon * -0.06) * (0.008 + cloud * 0.04)
  moonlight * (moon + halo + stars(at, time) * (1 - cloud))
}

fn stars(at: Vec2, time: F32) -> F32 {
  grid = at * 0.22
  (x, y, size) = cell_randoms(grid)
  offset = from_cell_middle(grid) - (vec2(x, y) - 0.5) * 0.8
  exp(offset.length_squared() * -1100) * size.powi(5) * (0.45 + sin(time * 1.7 + x * 90) * 0.2)
}

// Wet mud at the edge gives way to moss, which fades into the dark.
fn bank(at: Vec2, depth: F32, night: Night) -> Rgb {
  tufts = noise(at * 0.7) * 0.6 + noise(at * 2.3) * 0.4
  ground = rgb(0.012, 0.011, 0.009).mix(rgb(0.006, 0.022, 0.009), smoothstep(-0.5, -3, depth))
  ground * night.light(at, Vec2.zero()) * ((0.3 + tufts * 1.5) * exp(min(depth, 0) * 0.07))
}
