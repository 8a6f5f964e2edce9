// Each moment of the round has a color, so frogs who call together look alike.
import shading { Rgb, fract, rgb }
import ../rules/beat { Phase, period }

const wheel = [
  rgb(1, 0.13, 0.09),
  rgb(1, 0.33, 0.02),
  rgb(0.9, 0.7, 0.02),
  rgb(0.1, 0.85, 0.1),
  rgb(0.01, 0.72, 0.7),
  rgb(0.04, 0.34, 1.3),
  rgb(0.36, 0.17, 1.35),
  rgb(1, 0.1, 0.62),
]

pub fn of_phase(phase: Phase) -> Rgb {
  before = phase * wheel.size / period
  wheel[before].mix(wheel[(before + 1) % wheel.size], fract(F32(phase * wheel.size) / F32(period)))
}

// As CSS's `rgb` takes it.
pub fn channels(phase: Phase) -> (Int, Int, Int) {
  color = of_phase(phase).to_srgb() * 255
  (color.r.to_int_clamped(0, 255), color.g.to_int_clamped(0, 255), color.b.to_int_clamped(0, 255))
}
