// The light that everything is seen by, which is what makes the parts look like one place.
import shading { Rgb, Vec2, exp, rgb, saturate, smoothstep, vec2 }
import ./lens { Lens }

pub const moonlight: Rgb = rgb(0.62, 0.78, 1)
pub const moon_at: Vec2 = vec2(33, -17)

// The way to the moon, along the water. Shadows fall the other way.
pub const moonward: Vec2 = vec2(0.66, -0.75)

// `pixel` is the width of one, in the pond's units.
pub data Night { lens: Lens, time: F32, pixel: F32 }

// How much of a pixel a shape covers, from how far `outside` the shape its center is.
pub fn Night.coverage(self, outside: F32) -> F32 { smoothstep(@pixel, -@pixel, outside) }

// The light on a surface that leans by `slope`, which is zero where it lies flat.
pub fn Night.light(self, at: Vec2, slope: Vec2) -> Rgb {
  clearing = 0.55 + 0.6 * exp((at - moon_at).length() * -0.016)
  moonlight * (clearing * (0.22 + saturate(0.45 + slope.dot(moonward) * 0.6) * 0.8))
}
