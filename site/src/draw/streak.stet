// A soft line of light, which is a spark if both of its ends are in the same place.
import shading { Quad, Rgb, Rgba, Vec2, cos, exp, saturate, smoothstep }
import ./night { Night }

// `halo` is how far its glow spreads. A dotted one's dots march from `from` toward `to`. With an
// `orbit`, the light runs around the line at that distance, so a spark becomes a ring.
pub data Streak {
  from: Vec2,
  to: Vec2,
  radius: F32,
  color: Rgb,
  halo: F32 = 0.5,
  is_dotted: Bool = false,
  orbit: F32 = 0,
}

pub fn Streak.quad(self) -> Quad {
  Quad.stroke(@from, @to + 0.001, @orbit + @radius + @halo + 0.3)
}

pub fn Streak.color_at(self, at: Vec2, night: Night) -> Rgba {
  span = @to - @from
  along = saturate((at - @from).dot(span) / (span.length_squared() + 0.0001))
  outside = ((at - @from - span * along).length() - @orbit).abs() - @radius
  glow = exp(max(outside, 0) / @halo * -3) * smoothstep(@halo, 0, outside) * 0.25
  dots = smoothstep(-0.2, 0.4, cos(along * span.length() * 5.5 - night.time * 12))
  @color.with_alpha(max(night.coverage(outside), glow) * (if @is_dotted { dots } else { 1 }))
}
