// The page's state: the pond, the GPU that draws it, and what the viewer is doing to it.
import browser
import gpu
import graphics
import shading { Vec2, vec2 }
import ../draw/lens { Lens }
import ../draw/lights
import ../draw/plants { Plants }
import ../draw/scene
import ../pond/habitat { Attention, place_of }
import ../pond/hand { Hand }
import ../pond/pond { Pond }
import ../rules/beat
import ./sound
import ./subject { Subject }

const tick_ms = 1000.0 / F64(beat.ticks_per_second)

var seed = 1
pub var pond = Pond(@seed)
pub var is_paused = false
pub var was_touched = false
pub var has_gpu: Bool? = none
var screen: HTMLCanvasElement? = none

// The pointer that's pressed. Other fingers are ignored until it lets go.
var pressing: Int? = none
var pointer: Vec2? = none

pub live pointed_at: Subject? = if @pointer is some(at) { Subject.at(at, @pond) } else { none }
pub live listening = @pointed_at?.listening(@pond)

pub live can_grab =
  @pointer is some(at) and Hand(at, @pond.habitat.pads, @pond.decoys).grip is not :water

pub fn show_on(canvas: HTMLCanvasElement) { @screen = canvas }

// A browser may take its GPU away, as after a long sleep, and then have none for a while.
task find_gpu {
  loop {
    @has_gpu = await gpu.start()
    if @has_gpu == true {
      await gpu.lost()
      @has_gpu = none
    }

    await sleep(2s)
  }
}

task play {
  run while @has_gpu == true and @screen is some(canvas)

  plants = Plants()

  // Starting part of the way into a tick keeps a frame's jitter from skipping or doubling one.
  var last_frame = await Window.next_frame(), unspent_ms = tick_ms / 2.0
  loop {
    now = await Window.next_frame()

    // A hidden tab gets no frames, so the gap is limited.
    if not @is_paused { unspent_ms += min(now - last_frame, 15.0 * tick_ms) }
    last_frame = now
    while unspent_ms >= tick_ms {
      @pond.step()
      play_new_calls(Lens(F32(canvas.width), F32(canvas.height)))
      unspent_ms -= tick_ms
    }

    graphics.resize_to_display(canvas, most_pixels: 3_000_000)
    lines = @listening.map(caller => lights.attention(caller.at, caller.tracked, @pond.habitat.now))
    scene.draw(@pond, plants, lines else [], canvas)
  }
}

fn play_new_calls(lens: Lens) {
  for call in @pond.habitat.air.filter(call => call.start == @pond.habitat.now) {
    across = lens.turn(lens.scene_uv(place_of(call.at))).x
    sound.play(call, F64(across) * 1.8 - 0.9)
  }
}

// ## The controls

pub fn set_attention(count: Attention) { @pond.set_attention(count) }

pub fn pester_best_singer() { @pond.pester_best_singer() }

pub fn clear_decoys() { @pond.clear_decoys() }

// A press is timed by the pond's ticks, so one that lasted through a pause would pass for a tap.
pub fn toggle_pause() {
  @is_paused = not @is_paused
  @pond.cancel_press()
}

pub fn go_to_another_pond() {
  attention = @pond.habitat.attention
  @seed += 1
  @pond = Pond(@seed)
  @pond.set_attention(attention)
}

// ## The pointer

fn place_under(event: PointerEvent) -> Vec2 {
  size = vec2(F32(max(event.width, 1.0)), F32(max(event.height, 1.0)))
  Lens(size.x, size.y).place_under(vec2(F32(event.x), F32(event.y)) / size)
}

// Nothing can be dragged while time stands still, so a press ends a pause.
pub fn press(event: PointerEvent) {
  if event.button != 0 or (@pressing is some(id) and id != event.id) { return }
  (@pressing, @pointer) = (event.id, place_under(event))
  (@is_paused, @was_touched) = (false, true)
  @pond.press(place_under(event))
}

pub fn move(event: PointerEvent) {
  if @pressing is some(id) and id != event.id { return }
  @pointer = place_under(event)
  @pond.move_hand(place_under(event))
}

// A finger leaves whenever it lifts, so what it touched last stays the subject.
pub fn leave(event: PointerEvent) {
  if not event.touch { @pointer = none }
}

pub fn release(event: PointerEvent) {
  if @pressing != event.id { return }
  @pressing = none
  @pond.release()
}

pub fn cancel(event: PointerEvent) {
  if @pressing != event.id { return }
  @pressing = none
  @pond.cancel_press()
}
