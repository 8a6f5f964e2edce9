// The page, which is a canvas for the pond.
import browser
import ./stage

view Page() {
  <main class="dark">
    <canvas
      role="img"
      aria-label="A pond at night"
      data-tick={stage.pond.habitat.now}
      on.mount={stage.show_on(element)}
      on.pointerdown={stage.press(event)}
      on.pointermove={stage.move(event)}
      on.pointerup={stage.release(event)}
      on.pointercancel={stage.cancel(event)}
    ></canvas>
    if stage.has_gpu == false {
      <p class="notice" role="alert">"This pond needs a browser with WebGPU."</p>
    }
  </main>
}
