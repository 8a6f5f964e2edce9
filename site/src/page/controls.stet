// The buttons, their keys, and the help that lists them.
import icons { Icon }
import shading { Vec2, vec2 }
import widgets/dialog
import widgets/shortcuts { Command }
import widgets/tooltips
import ../pond/habitat { Attention }
import ./input
import ./pointing
import ./sheet
import ./sound
import ./stage

type Action =
  | track(Attention)
  | point(Vec2)
  | drop_decoy
  | clear_decoys
  | sound
  | pause
  | score
  | step(rounds: Int)
  | new_pond
  | help

var listener = shortcuts.Listener()
var shows_help = false

live commands: List<Command<Action>> = [
  Command { id: :drop_decoy, label: "Drop a decoy by the best singer", keys: "d" },
  Command { id: :clear_decoys, label: "Take out the decoys", keys: "c" },
  Command { id: :sound, label: if sound.is_on { "Mute" } else { "Listen" }, keys: "m" },
  Command { id: :pause, label: if stage.is_paused { "Play" } else { "Pause" }, keys: "p" },
  Command { id: :score, label: "Open or close the score", keys: "s" },
  Command { id: :step(-1), label: "Go back a round", keys: "[" },
  Command { id: :step(1), label: "Go forward a round", keys: "]" },
  Command { id: :new_pond, label: "Go to another pond", keys: "n" },
  Command { id: :help, label: "About this pond", keys: "?" },
  Command { id: :track(1), label: "Track 1 neighbor", keys: "1" },
  Command { id: :track(2), label: "Track 2 neighbors", keys: "2" },
  Command { id: :track(3), label: "Track 3 neighbors", keys: "3" },
  Command { id: :track(4), label: "Track 4 neighbors", keys: "4" },
  Command { id: :point(vec2(-1, 0)), label: "Move the marker left", keys: "left" },
  Command { id: :point(vec2(1, 0)), label: "Move the marker right", keys: "right" },
  Command { id: :point(vec2(0, -1)), label: "Move the marker up", keys: "up" },
  Command { id: :point(vec2(0, 1)), label: "Move the marker down", keys: "down" },
]

fn run(chosen: Action) {
  match chosen {
    :track(count) => stage.set_attention(count)
    :point(way) => input.move_marker(way)
    :drop_decoy => stage.pester_best_singer()
    :clear_decoys => stage.clear_decoys()
    :sound => sound.toggle()
    :pause => stage.toggle_pause()
    :score => sheet.toggle()
    :step(rounds) => sheet.step(rounds)
    :new_pond => {
      stage.go_to_another_pond()
      pointing.follow(none)
    }
    :help => @shows_help = true
  }
}

pub fn press_key(event: KeyEvent) {
  chosen = @listener.press(event, @commands) else return
  if not event.repeat or chosen is :point(_) { run(chosen) }
}

pub view Controls() {
  <div class="controls">
    <div class="attention" role="group" aria-labelledby="attention-label">
      <span id="attention-label">"Neighbors tracked"</span>
      <div class="segmented">
        for count in 1..=4 {
          <button
            aria-pressed={stage.pond.habitat.attention == count}
            on.click={run(:track(count))}
          >
            "{count}"
          </button>
        }
      </div>
    </div>
    <div class="buttons">
      <IconButton does={:drop_decoy} icon={icons.life_buoy}/>
      <IconButton does={:clear_decoys} icon={icons.eraser}/>
      <IconButton does={:sound} icon={if sound.is_on { icons.volume_2 } else { icons.volume_x }}/>
      <IconButton does={:pause} icon={if stage.is_paused { icons.play } else { icons.pause }}/>
      <IconButton does={:new_pond} icon={icons.shuffle}/>
      <IconButton does={:help} icon={icons.info}/>
    </div>
  </div>
  <tooltips.Tooltips/>
  if @shows_help { <Help/> }
}

view IconButton(does: Action, icon: icons.Drawing) {
  command = @commands.first_where(command => command.id == does) else return

  <button
    class="ghost icon"
    aria-label={command.label}
    data-tip={command.label}
    data-tip-keys={command.keys.upper_ascii()}
    on.click={run(does)}
  >
    <Icon name={icon}/>
  </button>
}

view Help() {
  <dialog.Dialog aria-label="About this pond" on.close={@shows_help = false}>
    <h2 tabindex="-1" autofocus>"About this pond"</h2>
    <p>
      "A male wants his call to stand clear, so he listens to his loudest neighbors and aims for "
      "the longest gap. His color is the moment that he calls in, as the dial shows. The more "
      "neighbors each frog tracks, the more teams there are."
    </p>
    <p>
      "The large, pale frogs are females. A dotted line shows the call that one is following, and "
      "sparks mean that she couldn't make one out. Eggs and tadpoles keep their father's color."
    </p>
    <p>
      "Every call costs energy. A male who has run out waits beside a good singer and eats "
      "fireflies, and sometimes he wins a female by stealth. Their tadpoles are silver."
    </p>
    <p>
      "A decoy steals its neighbor's moment and never gives way. Crowd the pads, and frogs will "
      "hop off in search of quiet. Point at any frog, or tap it, to see what it's doing."
    </p>
    <p>
      "Hold a decoy still to wind it, and let go when it should call. That's its moment from then "
      "on, so you can set it between two teams, or chase a frog who has dodged it."
    </p>
    <p>
      "The dial opens the score of the last 60 rounds. Each round is a column, and each call is a "
      "mark as far down as its moment, so a team is a band. A decoy's are white, and a flag shows "
      "where you did something. The line is the share of frog calls that had room, which means that "
      "no call nearby overlapped them."
    </p>
    <p>
      "Press a column, or drag along the score, to see the pond as that round began. Looking "
      "changes nothing, and past the last column is the present. If you play on or change the pond, "
      "the night goes on from there, and the line of the one that you abandoned stays to compare."
    </p>
    <p>
      "The arrow keys point with a marker, and the space bar presses there. Hold it down to drag a "
      "pad or a decoy, to wind a decoy, or to stir the water."
    </p>
    <shortcuts.Sheet commands={@commands}/>
    <footer>
      <button class="primary" on.click={@shows_help = false}>"Back to the pond"</button>
    </footer>
  </dialog.Dialog>
}
