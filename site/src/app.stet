// The page: it steps the pond 60 times a second, and draws it on each frame.
import browser
import gpu
import graphics
import ./draw/scene
import ./pond/pond { Pond }
import ./rules/beat

const tick_ms = 1000.0 / F64(beat.ticks_per_second)

var pond = Pond(1)
var screen: HTMLCanvasElement? = none
var has_gpu: Bool? = none

// A browser may take its GPU away, as after a long sleep, and then have none for a while.
task find_gpu {
  loop {
    @has_gpu = await gpu.start()
    if @has_gpu == true {
      await gpu.lost()
      @has_gpu = none
    }

    await sleep(2s)
  }
}

task play {
  run while @has_gpu == true and @screen is some(canvas)

  // Starting part of the way into a tick keeps a frame's jitter from skipping or doubling one.
  var last_frame = await Window.next_frame(), unspent_ms = tick_ms / 2.0
  loop {
    now = await Window.next_frame()

    // A hidden tab gets no frames, so the gap is limited.
    unspent_ms += min(now - last_frame, 15.0 * tick_ms)
    last_frame = now
    while unspent_ms >= tick_ms {
      @pond.step()
      unspent_ms -= tick_ms
    }

    graphics.resize_to_display(canvas, most_pixels: 3_000_000)
    scene.draw(@pond, canvas)
  }
}

view Page() {
  <main class="dark">
    <canvas
      role="img"
      aria-label="A pond at night"
      data-tick={@pond.habitat.now}
      on.mount={@screen = element}
    ></canvas>
    if @has_gpu == false {
      <p class="notice" role="alert">"This pond needs a browser with WebGPU."</p>
    }
  </main>
}
