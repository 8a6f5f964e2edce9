// Finds the GPU, and at each frame moves the night on, plays its calls and draws it.
import browser
import gpu
import graphics
import ../draw/lens { Lens }
import ../draw/plants { Plants }
import ../draw/scene
import ../pond/habitat { place_of }
import ../rules/beat
import ./pointing
import ./sound
import ./stage
import ./viewport

const tick_ms = 1000.0 / F64(beat.ticks_per_second)

pub var has_gpu: Bool? = none
var screen: HTMLCanvasElement? = none

pub fn show_on(canvas: HTMLCanvasElement) { @screen = canvas }

// A browser may take its GPU away, as after a long sleep, and then have none for a while.
task find_gpu {
  loop {
    @has_gpu = await gpu.start()
    if @has_gpu == true {
      await gpu.lost()
      @has_gpu = none
    }

    await sleep(2s)
  }
}

task play {
  run while @has_gpu == true and @screen is some(canvas)

  plants = Plants()

  // Starting part of the way into a tick keeps a frame's jitter from skipping or doubling one.
  var last_frame = await Window.next_frame(), unspent_ms = tick_ms / 2.0
  loop {
    now = await Window.next_frame()
    lens = viewport.current_lens()

    // A hidden tab gets no frames, so the gap is limited.
    unspent_ms += min(now - last_frame, 15.0 * tick_ms)
    last_frame = now
    while unspent_ms >= tick_ms {
      pointing.forget_absent_frog()
      if stage.step() { play_new_calls(lens) }
      unspent_ms -= tick_ms
    }

    graphics.resize_to_display(canvas, most_pixels: 3_000_000)
    scene.draw(stage.pond, plants, pointing.overlay(), lens, canvas)
  }
}

fn play_new_calls(lens: Lens) {
  for call in stage.pond.habitat.air.filter(call => call.start == stage.pond.habitat.now) {
    across = lens.turn(lens.scene_uv(place_of(call.at))).x
    sound.play(call, F64(across) * 1.8 - 0.9)
  }
}
