// How the pond is fitted to the window.
import shading { Camera2d, Vec2, vec2 }
import ../pond/shore

// The water reaches beyond the shore's `half_size` in its bays, and where its edge is drawn ragged.
const water_size: Vec2 = shore.half_size * 2 + vec2(11.4, 7.4)
const framed_size: Vec2 = shore.half_size * 2 + vec2(10, 12)

// A tall window sees the pond turned on its side, so that the pond still fills it.
pub data Lens { camera: Camera2d, is_turned: Bool }

// The pond is in the middle of the window, unless it's given a `room` of that size, whose top left
// is at `corner`. Then the water just fills the room, and the bank runs on beyond it.
pub fn Lens.new(width: F32, height: F32, room: Vec2? = none, corner: Vec2 = Vec2.zero()) -> Lens {
  (window, is_turned) = (vec2(max(width, 1), max(height, 1)), height > width)
  space = turned(room else window, is_turned)
  needed = (if room is none { framed_size } else { water_size }) / space
  pixel = max(needed.x, needed.y)
  size = turned(window, is_turned) * pixel
  top_left = (space * -0.5 - turned(corner, is_turned)) * pixel
  Lens { camera: Camera2d { top_left, size }, is_turned }
}

fn turned(way: Vec2, is_turned: Bool) -> Vec2 {
  if is_turned { vec2(way.y, way.x) } else { way }
}

// Turns a point of the window into one of the scene, or back. Both run from (0, 0) to (1, 1).
pub fn Lens.turn(self, uv: Vec2) -> Vec2 { turned(uv, @is_turned) }

pub fn Lens.place_under(self, window_uv: Vec2) -> Vec2 {
  @camera.top_left + @turn(window_uv) * @camera.size
}

pub fn Lens.scene_uv(self, at: Vec2) -> Vec2 { (at - @camera.top_left) / @camera.size }
