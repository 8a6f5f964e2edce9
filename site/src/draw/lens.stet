// How the pond is fitted to the window.
import shading { Camera2d, Vec2, vec2 }
import ../pond/shore

// A tall window sees the pond turned on its side, so that the pond still fills it.
pub data Lens { camera: Camera2d, is_turned: Bool }

pub fn Lens.new(width: F32, height: F32) -> Lens {
  (long, short) = (max(max(width, height), 1), max(min(width, height), 1))
  needed = shore.half_size * 2 + vec2(10, 12)
  size = vec2(long, short) * max(needed.x / long, needed.y / short)
  Lens { camera: Camera2d { top_left: size * -0.5, size }, is_turned: height > width }
}

// Turns a point of the window into one of the scene, or back. Both run from (0, 0) to (1, 1).
pub fn Lens.turn(self, uv: Vec2) -> Vec2 {
  if @is_turned { vec2(uv.y, uv.x) } else { uv }
}

pub fn Lens.place_under(self, window_uv: Vec2) -> Vec2 {
  @camera.top_left + @turn(window_uv) * @camera.size
}

pub fn Lens.scene_uv(self, at: Vec2) -> Vec2 { (at - @camera.top_left) / @camera.size }
