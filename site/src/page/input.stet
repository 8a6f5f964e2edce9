// Turns what the mouse, fingers and keys do on the pond into pointing and pressing.
import shading { Vec2, vec2 }
import ../pond/shore
import ./pointing
import ./press { Device, Landing, Press }
import ./stage
import ./viewport { Viewport }

// How far an arrow key moves the marker. It's less than a frog's length, so that it misses nothing.
const marker_step: F32 = 2

// The press that's under way. Other devices are ignored until it ends.
var current: Press? = none

// A second finger may still be down when a press ends. It points from then on, unless that press
// missed the pond, so a pinch on the bank does nothing whichever finger lifts first.
var spare_fingers_point = true

pub var has_pressed_pond = false

fn is_ignored(device: Device) -> Bool { @current is some(other) and other.device != device }

fn move_hand(device: Device, at: Vec2, is_drag: Bool = false) {
  pointing.point_at(at, is_marker: device is :keys)
  stage.move_hand(at, is_drag)
}

fn begin_press(device: Device, at: Vec2, landing: Landing?) {
  has_missed = stage.timeline.ignores_press(at)
  @current = Press { device, has_missed, landing }
  if has_missed { return }
  move_hand(device, at)
  @has_pressed_pond = true
  stage.press(at)
}

// Returns false if the device wasn't pressing.
fn end_press(device: Device) -> Bool {
  ending = copy @current else return false
  if ending.device != device { return false }
  (@current, @spare_fingers_point) = (none, not ending.has_missed)
  true
}

fn release(device: Device) {
  if not end_press(device) { return }
  if device is :finger(_) and stage.timeline.hand() is some(hand) and hand.is_tap() {
    pointing.follow(hand.frog)
  }

  stage.release()
}

fn cancel(device: Device) {
  if end_press(device) { stage.cancel_press() }
}

// ## The mouse and fingers

fn device_of(event: PointerEvent) -> Device {
  if event.touch { :finger(event.id) } else { :mouse(event.id) }
}

fn pixel_under(event: PointerEvent) -> Vec2 { vec2(F32(event.x), F32(event.y)) }

fn place_under(event: PointerEvent) -> Vec2 { Viewport.of(event).place_under(pixel_under(event)) }

pub fn pointer_down(event: PointerEvent) {
  device = device_of(event)
  if event.button != 0 or is_ignored(device) { return }
  landing = Landing { pixel: pixel_under(event), viewport: Viewport.of(event) }
  begin_press(device, landing.place(), landing)
}

pub fn pointer_move(event: PointerEvent) {
  device = device_of(event)
  if is_ignored(device) { return }
  if edit @current is some(own) {
    match own.move_to(pixel_under(event)) {
      :ignored => {}
      :tremble(at) => move_hand(device, at)
      :drag => move_hand(device, place_under(event), is_drag: true)
    }
  } else if device is :mouse(_) or @spare_fingers_point {
    pointing.point_at(place_under(event))
  }
}

pub fn pointer_up(event: PointerEvent) { release(device_of(event)) }

pub fn pointer_cancel(event: PointerEvent) { cancel(device_of(event)) }

// A finger leaves whenever it lifts, so the place that it touched last is still pointed at.
pub fn pointer_leave(event: PointerEvent) {
  if not event.touch { pointing.forget_mouse() }
}

// ## The keys

// The marker sets out from whatever is pointed at, or else from the middle of the pond.
fn marker() -> Vec2 { pointing.pointer else Vec2.zero() }

// `way` is as the viewer sees it. The pond takes the focus, so that it gets the space bar next.
pub fn move_marker(way: Vec2) {
  at = marker() + viewport.current_lens().turn(way) * marker_step
  if not is_ignored(:keys) {
    move_hand(:keys, at.max(shore.half_size * -1).min(shore.half_size))
  }

  Window.focus("pond")
}

pub fn key_down(event: KeyEvent) {
  if event.key != " " or event.repeat or is_ignored(:keys) { return }
  begin_press(:keys, marker(), none)
}

pub fn key_up(event: KeyEvent) {
  if event.key == " " { release(:keys) }
}

// A key that's let go somewhere else is never reported.
pub fn lose_focus() {
  cancel(:keys)
  pointing.forget_marker()
}
