// A press on the pond as the page sees it, in pixels. The pond's `Hand` has what it does there.
// This lasts until the device is let go, even if it never had a hand, or a pause has ended that.
import shading { Vec2 }
import ../pond/hand
import ./viewport { Viewport }

// How many pixels a finger may slip and still tap, whatever the pond's size.
const finger_slack: F32 = 10

// The browser numbers the mouse and each finger, and a pen counts as a mouse. The keys stand in for
// them by moving a marker.
pub type Device = mouse(Int) | finger(Int) | keys

// The pixel where a press began, and how the pond lay in the window then. The score or a new size
// may shift the pond, and that's no movement of the viewer's.
pub data Landing { pixel: Vec2, viewport: Viewport }

// A press that `has_missed` the pond does nothing there. The keys have no `landing`, since their
// marker is in the pond and shifts with it.
pub data Press { device: Device, has_missed: Bool, landing: Landing?, has_strayed: Bool = false }

// What a move comes to. A mouse that has only trembled is at a place on the pond as it lay when the
// press began, and a drag is wherever the pointer is now.
pub type Movement = ignored | tremble(at: Vec2) | drag

pub fn Landing.place(self) -> Vec2 { @viewport.place_under(@pixel) }

// A hand judges the mouse by `hand.strays` as well, as it does the marker. The press can't just ask
// it, because the mouse goes on pointing when there's no hand.
pub fn Press.move_to(edit self, pixel: Vec2) -> Movement {
  landing = copy @landing else panic("only the mouse and fingers move by pixels")
  if @device is :finger(_) {
    if (pixel - landing.pixel).length().round() > finger_slack { @has_strayed = true }
    if @has_strayed and not @has_missed { :drag } else { :ignored }
  } else {
    at = landing.viewport.place_under(pixel)
    if hand.strays(landing.place(), at) { @has_strayed = true }
    if @has_strayed { :drag } else { :tremble(at) }
  }
}
