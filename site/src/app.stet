// The page: a canvas for the pond, with a few words and figures in its corners.
import browser
import icons { Icon }
import ./page/census { Census }
import ./page/chart
import ./page/controls { Controls }
import ./page/dial { Dial }
import ./page/frames
import ./page/input
import ./page/pointing
import ./page/sheet { Sheet }
import ./page/stage
import ./pond/ear { Ear }
import ./pond/females { Female }
import ./pond/fireflies { Firefly }
import ./pond/males { Male }
import ./rules/beat
import ./rules/roster { Roster }

// Whatever the page does, a male is only fed as the night begins, or by a firefly.
claim never uses Roster.feed except [Male.new, Firefly.reel_in]

// A female only listens where `seek` has her listen, which is where she is.
claim never uses Ear.listen except [Female.seek]

const invitation = "Tap the water to drop a decoy. Drag a pad, or hold the water to gather them."

live latest = Census.of(stage.pond)

view Page() {
  <main
    class="dark"
    class.scoring={sheet.is_open}
    class.in-the-past={stage.chosen is not none}
    on.keydown={controls.press_key(event)}
  >
    <canvas
      id="pond"
      role="application"
      tabindex="0"
      aria-label="A pond at night, where frogs on lily pads call in turn and send out colored ripples"
      data-tick={stage.pond.habitat.now}
      on.mount={frames.show_on(element)}
      on.pointerdown={input.pointer_down(event)}
      on.pointermove={input.pointer_move(event)}
      on.pointerup={input.pointer_up(event)}
      on.pointercancel={input.pointer_cancel(event)}
      on.pointerleave={input.pointer_leave(event)}
      on.keydown={input.key_down(event)}
      on.keyup={input.key_up(event)}
      on.blur={input.lose_focus()}
      class.can-grab={pointing.can_grab}
    ></canvas>
    <header>
      <h1>"Room in the Chorus"</h1>
      <p>"Each frog aims for the gap between his neighbors. Frogs of one color call together."</p>
      <div role="status">
        if stage.chosen is some(round) { <Past round={round}/> }
      </div>
    </header>
    if frames.has_gpu == false {
      <p class="notice" role="alert">"This pond needs a browser with WebGPU."</p>
    } else {
      <div class="room">
        <div class="bank"><Figures/></div>
      </div>
      <div class="dock">
        if sheet.is_open { <Backing/> }
        <DialButton/>
        if sheet.is_open { <Sheet/> }
        <Caption/>
        <Controls/>
      </div>
    }
  </main>
}

view Past(round: Size) {
  <div class="past">
    <strong>"In the past"</strong>
    <span>{chart.how_long_ago(stage.timeline.score, round)}</span>
    <small>"Play or change the pond, and the night goes on from here."</small>
  </div>
}

// It takes the presses between the panels. If it took no clicks, a browser would give a finger's
// tap to the nearest button.
view Backing() {
  <div class="backing" role="presentation" on.click={}></div>
}

// The dial shows this instant, and opens the score of the rounds before it.
view DialButton() {
  <button
    class="dial plain"
    aria-label="Score of the night"
    aria-expanded={sheet.is_open}
    data-tip="Score of the night"
    data-tip-keys="S"
    on.click={sheet.toggle()}
  >
    <Dial
      census={@latest}
      now={beat.phase_of(stage.pond.habitat.now)}
      gap={pointing.listening?.gap}
    />
    <span class="opener"><Icon name={icons.history}/></span>
  </button>
}

view Caption() {
  <p class="caption" class.spare={input.has_pressed_pond and pointing.pointed_at is none}>
    {pointing.pointed_at?.caption(stage.pond) else invitation}
  </p>
}

view Figures() {
  tally = stage.pond.habitat.tally

  <dl class="figures">
    <div><dt>"Calling"</dt><dd>{@latest.calling}</dd></div>
    <div><dt>"Silent"</dt><dd>{@latest.silent}</dd></div>
    <div><dt>"Females"</dt><dd>{@latest.females}</dd></div>
    <div><dt>"Won by song"</dt><dd>{tally.singers}</dd></div>
    <div><dt>"By stealth"</dt><dd>{tally.silent_males}</dd></div>
    <div><dt>"Fooled"</dt><dd>{tally.fooled}</dd></div>
  </dl>
}
