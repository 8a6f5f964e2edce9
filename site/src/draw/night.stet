// The light that everything is seen by, which is what makes the parts look like one place.
import graphics { Texture }
import shading { Rgb, Vec2, exp, rgb, saturate, smoothstep, vec2 }
import ./lens { Lens }

pub const moonlight: Rgb = rgb(0.62, 0.78, 1)
pub const moon_at: Vec2 = vec2(33, -17)

// The way to the moon, along the water. Shadows fall the other way.
pub const moonward: Vec2 = vec2(0.66, -0.75)

// `pixel` is the width of one, in the pond's units. `ripples` is the picture that rings.stet draws.
pub data Night { lens: Lens, time: F32, pixel: F32, ripples: Texture }

// The light of the calls that are passing this place, blurred over `spread` units.
pub fn Night.call_light(self, at: Vec2, spread: F32) -> Rgb {
  @ripples.sample(@lens.scene_uv(at), max(spread / @pixel, 1).log2()).rgb()
}

// How the ripples tilt the water.
pub fn Night.swell(self, at: Vec2) -> Vec2 {
  vec2(@height(at + vec2(0.2, 0)), @height(at + vec2(0, 0.2))) - @height(at)
}

fn Night.height(self, at: Vec2) -> F32 { @ripples.sample(@lens.scene_uv(at)).a }

// How much of a pixel a shape covers, from how far `outside` the shape its center is.
pub fn Night.coverage(self, outside: F32) -> F32 { smoothstep(@pixel, -@pixel, outside) }

// The light on a surface that leans by `slope`, which is zero where it lies flat.
pub fn Night.light(self, at: Vec2, slope: Vec2) -> Rgb {
  clearing = 0.55 + 0.6 * exp((at - moon_at).length() * -0.016)
  moonlit = clearing * (0.22 + saturate(0.45 + slope.dot(moonward) * 0.6) * 0.8)
  moonlight * moonlit + @call_light(at, 2) * 2.5
}
