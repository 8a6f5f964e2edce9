// The page's state: the pond, the GPU that draws it, and what the viewer is doing to it.
import browser
import gpu
import graphics
import page
import shading { Vec2, vec2 }
import ../draw/lens { Lens }
import ../draw/lights
import ../draw/plants { Plants }
import ../draw/scene
import ../draw/streak { Streak }
import ../history/timeline { Timeline }
import ../pond/habitat { Attention, place_of }
import ../pond/hand { Frog, Hand, tap_slack }
import ../pond/pond { Pond }
import ../pond/shore
import ../rules/beat
import ./sound
import ./subject { Subject }

const tick_ms = 1000.0 / F64(beat.ticks_per_second)

// How far an arrow key moves the marker. It's less than a frog's length, so that it misses nothing.
const marker_step: F32 = 2

// How many pixels a finger may slip and still tap, whatever the pond's size.
const finger_slack: F32 = 10

// The mouse and each finger have their own number. The keys stand in for them by moving a marker.
type Device = pointer(Int) | keys

// The pixel where a press began, and how the pond was fitted to the window then. The score or a new
// size may shift the pond, and that's no movement of the viewer's.
data Landing { pixel: Vec2, window: Vec2, lens: Lens }

var seed = 1
pub var timeline = Timeline(Pond(@seed))
pub live pond = @timeline.shown()
pub live is_paused = @timeline.mode is not :playing
pub live chosen = @timeline.chosen()
pub var was_touched = false
pub var has_gpu: Bool? = none
var screen: HTMLCanvasElement? = none

// The device that's pressed. The others are ignored until it lets go.
var pressing: Device? = none
var pointer: Vec2? = none
var shows_marker = false

// The latest press does nothing. If it's a finger's, it doesn't even point.
var has_missed = false

// The press of the mouse or a finger, until it has strayed too far for a tap.
var landing: Landing? = none

// A finger can't follow a swimmer, so the frog that it taps stands in for what it points at.
var followed: Frog? = none

// A round of the past may have begun during a hold, but nobody is holding it now.
live is_winding = @chosen is none and @pond.winding() is not none

pub live pointed_at: Subject? = match (@followed, @pointer) {
  _ if @is_winding => :winding
  (some(frog), _) => Subject.of(frog, @pond)
  (none, some(at)) => Subject.at(at, @pond)
  (none, none) => none
}

pub live listening = @pointed_at?.listening(@pond)

pub live can_grab =
  @pointer is some(at) and Hand(at, @pond.habitat.pads, @pond.decoys).grip is not :water

pub fn show_on(canvas: HTMLCanvasElement) { @screen = canvas }

// The room is what the dock leaves for the pond. It only shows on a phone, or with the score open.
fn current_lens() -> Lens {
  window = size_of("#pond") else Vec2.zero()
  corner = page.rect(".room").map(box => vec2(F32(box.x), F32(box.y))) else Vec2.zero()
  Lens(window.x, window.y, room: size_of(".room"), corner: corner)
}

// It's none for an element that doesn't show.
fn size_of(selector: Str) -> Vec2? {
  box = try page.rect(selector)
  if box.width > 0 and box.height > 0 { vec2(F32(box.width), F32(box.height)) } else { none }
}

// A browser may take its GPU away, as after a long sleep, and then have none for a while.
task find_gpu {
  loop {
    @has_gpu = await gpu.start()
    if @has_gpu == true {
      await gpu.lost()
      @has_gpu = none
    }

    await sleep(2s)
  }
}

task play {
  run while @has_gpu == true and @screen is some(canvas)

  plants = Plants()

  // Starting part of the way into a tick keeps a frame's jitter from skipping or doubling one.
  var last_frame = await Window.next_frame(), unspent_ms = tick_ms / 2.0
  loop {
    now = await Window.next_frame()
    lens = current_lens()

    // A hidden tab gets no frames, so the gap is limited.
    unspent_ms += min(now - last_frame, 15.0 * tick_ms)
    last_frame = now
    while unspent_ms >= tick_ms {
      forget_absent_frog()
      if @timeline.step() { play_new_calls(lens) }
      unspent_ms -= tick_ms
    }

    graphics.resize_to_display(canvas, most_pixels: 3_000_000)
    scene.draw(@pond, plants, overlay(), lens, canvas)
  }
}

// A female who has left isn't followed again in the past. Nor is one who hasn't come yet, once the
// night goes on from there, since another may arrive at her tick.
fn forget_absent_frog() {
  if @followed is not none and @chosen is none and @pointed_at is none {
    (@followed, @pointer) = (none, none)
  }
}

// What shows where the viewer is pointing.
fn overlay() -> List<Streak> {
  now = @pond.habitat.now
  var streaks = @listening.map(caller => lights.attention(caller.at, caller.tracked, now)) else []
  if @shows_marker and @pointer is some(at) { streaks.append(lights.marker(at)) }
  if @followed is not none and @pointed_at?.frog_place() is some(at) {
    streaks.push(lights.ring(at))
  }

  streaks
}

fn play_new_calls(lens: Lens) {
  for call in @pond.habitat.air.filter(call => call.start == @pond.habitat.now) {
    across = lens.turn(lens.scene_uv(place_of(call.at))).x
    sound.play(call, F64(across) * 1.8 - 0.9)
  }
}

// ## The controls

pub fn set_attention(count: Attention) { @timeline.set_attention(count) }

pub fn pester_best_singer() { @timeline.pester_best_singer() }

pub fn clear_decoys() { @timeline.clear_decoys() }

pub fn toggle_pause() { @timeline.toggle_pause() }

pub fn look_at(round: Int) { @timeline.look_at(round) }

pub fn look_by(rounds: Int) { @timeline.look_by(rounds) }

pub fn go_to_another_pond() {
  @seed += 1
  var next = Pond(@seed)
  next.set_attention(@pond.habitat.attention)
  was_paused = @is_paused
  (@timeline, @followed) = (Timeline(next), none)
  if was_paused { @timeline.toggle_pause() }
}

// ## Pointing and pressing

fn is_ignored(device: Device) -> Bool { @pressing is some(other) and other != device }

fn point_with(device: Device, at: Vec2, is_drag: Bool = false) {
  if is_ignored(device) { return }
  (@pointer, @shows_marker, @followed) = (at, device is :keys, none)
  @timeline.move_hand(at, is_drag: is_drag)
}

fn press_with(device: Device, at: Vec2) {
  if is_ignored(device) { return }
  (@pressing, @has_missed) = (device, @timeline.ignores_press(at))
  if @has_missed { return }
  point_with(device, at)
  @was_touched = true
  @timeline.press(at)
}

fn release_with(device: Device, is_finger: Bool = false) {
  if @pressing != device { return }
  (@pressing, @landing) = (none, none)
  if is_finger and @timeline.hand() is some(hand) and hand.is_tap() { @followed = hand.frog }
  @timeline.release()
}

fn cancel_with(device: Device) {
  if @pressing != device { return }
  (@pressing, @landing) = (none, none)
  @timeline.cancel_press()
}

// ## The mouse and fingers

fn pixel_under(event: PointerEvent) -> Vec2 { vec2(F32(event.x), F32(event.y)) }

fn Landing.new(event: PointerEvent) -> Landing {
  window = vec2(F32(max(event.width, 1.0)), F32(max(event.height, 1.0)))
  Landing { pixel: pixel_under(event), window, lens: current_lens() }
}

fn Landing.place_under(self, pixel: Vec2) -> Vec2 { @lens.place_under(pixel / @window) }

fn place_under(event: PointerEvent) -> Vec2 { Landing(event).place_under(pixel_under(event)) }

pub fn press(event: PointerEvent) {
  if event.button != 0 or is_ignored(:pointer(event.id)) { return }
  @landing = Landing(event)
  press_with(:pointer(event.id), place_under(event))
}

// A finger that has only slipped counts as being where it landed, and a mouse that has only
// trembled as being on the pond as it lay then.
pub fn move(event: PointerEvent) {
  (device, pixel) = (Device.pointer(event.id), pixel_under(event))
  if is_ignored(device) or (event.touch and @has_missed) { return }
  if @landing is some(start) {
    at = start.place_under(pixel)
    if event.touch {
      if (pixel - start.pixel).length().round() <= finger_slack { return }
    } else if (at - start.place_under(start.pixel)).length() <= tap_slack {
      point_with(device, at)
      return
    }

    @landing = none
  }

  point_with(device, place_under(event), is_drag: true)
}

// A finger leaves whenever it lifts, so the place that it touched last is still pointed at.
pub fn leave(event: PointerEvent) {
  if not event.touch and not @shows_marker { @pointer = none }
}

pub fn release(event: PointerEvent) { release_with(:pointer(event.id), is_finger: event.touch) }

pub fn cancel(event: PointerEvent) { cancel_with(:pointer(event.id)) }

// ## The keys

// `way` is as the viewer sees it. The pond takes the focus, so that it gets the space bar next.
pub fn move_marker(way: Vec2) {
  at = (@pointer else Vec2.zero()) + current_lens().turn(way) * marker_step
  point_with(:keys, at.max(shore.half_size * -1).min(shore.half_size))
  Window.focus("pond")
}

pub fn key_down(event: KeyEvent) {
  if event.key == " " and not event.repeat { press_with(:keys, @pointer else Vec2.zero()) }
}

pub fn key_up(event: KeyEvent) {
  if event.key == " " { release_with(:keys) }
}

// A key that's let go somewhere else is never reported.
pub fn lose_focus() {
  cancel_with(:keys)
  if @shows_marker { (@pointer, @shows_marker) = (none, false) }
}
