// Each moment of the round has a color, so frogs who call together look alike.
import shading { Rgb, fract, rgb }
import ../rules/beat { Phase, period }

const wheel = [
  rgb(1, 0.13, 0.09),
  rgb(1, 0.5, 0.03),
  rgb(0.06, 0.9, 0.42),
  rgb(0.03, 0.5, 1.15),
  rgb(0.36, 0.17, 1.35),
  rgb(1, 0.1, 0.62),
]

pub fn of_phase(phase: Phase) -> Rgb {
  before = phase * wheel.size / period
  wheel[before].mix(wheel[(before + 1) % wheel.size], fract(F32(phase * wheel.size) / F32(period)))
}
