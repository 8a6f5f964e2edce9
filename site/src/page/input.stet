// Turns what the mouse, fingers and keys do on the pond into pointing and pressing.
import shading { Vec2, vec2 }
import ../draw/lens { Lens }
import ../pond/hand { tap_slack }
import ../pond/shore
import ./pointing
import ./stage
import ./viewport

// How far an arrow key moves the marker. It's less than a frog's length, so that it misses nothing.
const marker_step: F32 = 2

// How many pixels a finger may slip and still tap, whatever the pond's size.
const finger_slack: F32 = 10

// The mouse and each finger have their own number. The keys stand in for them by moving a marker.
type Device = pointer(Int) | keys

// The pixel where a press began, and how the pond was fitted to the window then. The score or a new
// size may shift the pond, and that's no movement of the viewer's.
data Landing { pixel: Vec2, window: Vec2, lens: Lens }

pub var was_touched = false

// The device that's pressed. The others are ignored until it lets go.
var pressing: Device? = none

// The latest press does nothing. If it's a finger's, it doesn't even point.
var has_missed = false

// The press of the mouse or a finger, until it has strayed too far for a tap.
var landing: Landing? = none

// ## Pointing and pressing

fn is_ignored(device: Device) -> Bool { @pressing is some(other) and other != device }

fn point_with(device: Device, at: Vec2, is_drag: Bool = false) {
  if is_ignored(device) { return }
  pointing.point_at(at, is_marker: device is :keys)
  stage.move_hand(at, is_drag)
}

fn press_with(device: Device, at: Vec2) {
  if is_ignored(device) { return }
  (@pressing, @has_missed) = (device, stage.timeline.ignores_press(at))
  if @has_missed { return }
  point_with(device, at)
  @was_touched = true
  stage.press(at)
}

fn release_with(device: Device, is_finger: Bool = false) {
  if @pressing != device { return }
  (@pressing, @landing) = (none, none)
  if is_finger and stage.timeline.hand() is some(hand) and hand.is_tap() {
    pointing.follow(hand.frog)
  }

  stage.release()
}

fn cancel_with(device: Device) {
  if @pressing != device { return }
  (@pressing, @landing) = (none, none)
  stage.cancel_press()
}

// ## The mouse and fingers

fn pixel_under(event: PointerEvent) -> Vec2 { vec2(F32(event.x), F32(event.y)) }

fn Landing.new(event: PointerEvent) -> Landing {
  window = vec2(F32(max(event.width, 1.0)), F32(max(event.height, 1.0)))
  Landing { pixel: pixel_under(event), window, lens: viewport.current_lens() }
}

fn Landing.place_under(self, pixel: Vec2) -> Vec2 { @lens.place_under(pixel / @window) }

fn place_under(event: PointerEvent) -> Vec2 { Landing(event).place_under(pixel_under(event)) }

pub fn press(event: PointerEvent) {
  if event.button != 0 or is_ignored(:pointer(event.id)) { return }
  @landing = Landing(event)
  press_with(:pointer(event.id), place_under(event))
}

// A finger that has only slipped counts as being where it landed, and a mouse that has only
// trembled as being on the pond as it lay then.
pub fn move(event: PointerEvent) {
  (device, pixel) = (Device.pointer(event.id), pixel_under(event))
  if is_ignored(device) or (event.touch and @has_missed) { return }
  if @landing is some(start) {
    at = start.place_under(pixel)
    if event.touch {
      if (pixel - start.pixel).length().round() <= finger_slack { return }
    } else if (at - start.place_under(start.pixel)).length() <= tap_slack {
      point_with(device, at)
      return
    }

    @landing = none
  }

  point_with(device, place_under(event), is_drag: true)
}

// A finger leaves whenever it lifts, so the place that it touched last is still pointed at.
pub fn leave(event: PointerEvent) {
  if not event.touch { pointing.forget_mouse() }
}

pub fn release(event: PointerEvent) { release_with(:pointer(event.id), is_finger: event.touch) }

pub fn cancel(event: PointerEvent) { cancel_with(:pointer(event.id)) }

// ## The keys

// `way` is as the viewer sees it. The pond takes the focus, so that it gets the space bar next.
pub fn move_marker(way: Vec2) {
  at = (pointing.pointer else Vec2.zero()) + viewport.current_lens().turn(way) * marker_step
  point_with(:keys, at.max(shore.half_size * -1).min(shore.half_size))
  Window.focus("pond")
}

pub fn key_down(event: KeyEvent) {
  if event.key == " " and not event.repeat { press_with(:keys, pointing.pointer else Vec2.zero()) }
}

pub fn key_up(event: KeyEvent) {
  if event.key == " " { release_with(:keys) }
}

// A key that's let go somewhere else is never reported.
pub fn lose_focus() {
  cancel_with(:keys)
  pointing.forget_marker()
}
