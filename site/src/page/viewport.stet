// How the pond lies in the window.
import page
import shading { Vec2, vec2 }
import ../draw/lens { Lens }

// The window's size in pixels, and the pond's fit to it, at one moment.
pub data Viewport { size: Vec2, lens: Lens }

// The event is the canvas's, which fills the window.
pub fn Viewport.of(event: PointerEvent) -> Viewport {
  size = vec2(F32(max(event.width, 1.0)), F32(max(event.height, 1.0)))
  Viewport { size, lens: current_lens() }
}

pub fn Viewport.place_under(self, pixel: Vec2) -> Vec2 { @lens.place_under(pixel / @size) }

// The room is what the dock leaves for the pond. It only shows on a phone, or with the score open.
pub fn current_lens() -> Lens {
  window = size_of("#pond") else Vec2.zero()
  corner = page.rect(".room").map(box => vec2(F32(box.x), F32(box.y))) else Vec2.zero()
  Lens(window.x, window.y, room: size_of(".room"), corner: corner)
}

// It's none for an element that doesn't show.
fn size_of(selector: Str) -> Vec2? {
  box = try page.rect(selector)
  if box.width > 0 and box.height > 0 { vec2(F32(box.width), F32(box.height)) } else { none }
}
