// The score as the viewer sees it: a column for each round, with its flag, its calls and its share.
import icons { Icon }
import ../draw/hues
import ../history/score { most_rounds }
import ../rules/beat { period }
import ./chart { Column, Note }
import ./pointing
import ./stage

// The drawing is measured in columns across, and in ticks down. Its width leaves a margin for
// "now".
const width = most_rounds + 3
const calls_top = 18
const line_top = calls_top + period + 14
const line_height = 50
const height = line_top + line_height + 4

pub var is_open = false

// How many columns from the left the mouse is. It stays put as the rounds slide under it.
var pointed_slot: Int? = none

// The mouse or finger that's pressed on the score.
var dragging: Int? = none

live oldest = stage.timeline.score.oldest

live pointed_round: Size? = if @pointed_slot is some(slot)
    and 0 <= slot <= stage.timeline.score.latest() - @oldest {
  @oldest + slot
} else {
  none
}

pub fn toggle() {
  (@is_open, @pointed_slot, @dragging) = (not @is_open, none, none)
}

// The caption goes with the keys, even if the mouse is resting on the score.
pub fn step(rounds: Int) {
  (@is_open, @pointed_slot) = (true, none)
  stage.look_by(rounds)
}

fn return_to_present() {
  @pointed_slot = none
  stage.return_to_present()
}

fn slot_under(event: PointerEvent) -> Int {
  (event.x * F64(width) / max(event.width, 1.0)).floor().to_int_clamped(-1, width)
}

fn press(event: PointerEvent) {
  if event.button != 0 { return }
  @dragging = event.id
  @pointed_slot = slot_under(event)
  stage.look_at(@oldest + slot_under(event))
}

fn move(event: PointerEvent) {
  slot = slot_under(event)
  if @dragging == event.id and @pointed_slot != slot { stage.look_at(@oldest + slot) }
  @pointed_slot = slot
}

pub view Sheet() {
  <section class="score" aria-label="The score">
    <Legend/>
    <div class="staff">
      <Staff/>
      <Label y={calls_top + 4} words="0 s"/>
      <Label y={calls_top + period / 2} words="1 s"/>
      <Label y={calls_top + period - 6} words="2 s"/>
      <Label y={line_top + 4} words="all"/>
      <Label y={line_top + line_height - 6} words="none"/>
    </div>
    <Reading/>
    <div class="tools">
      <Tool label="Close the score" icon={icons.x} data-tip-keys="S" on.click={toggle()}/>
      if stage.chosen is not none {
        <Tool
          label="Return to the present"
          icon={icons.skip_forward}
          on.click={return_to_present()}
        />
      }
    </div>
  </section>
}

view Tool(label: Str, icon: icons.Drawing, ...button) {
  <button class="ghost icon" aria-label={label} data-tip={label} ...><Icon name={icon}/></button>
}

// A narrow score leaves out the words in the spans.
view Legend() {
  <ul class="legend">
    <li class="for-calls">"calls" <span>", by moment"</span></li>
    <li class="for-decoys">"decoy"</li>
    <li class="for-room"><span>"share that "</span> "had room"</li>
    if not stage.timeline.score.abandoned.is_empty() {
      <li class="for-abandoned">"abandoned" <span>" night"</span></li>
    }
    <li class="for-flags">"you" <span>" acted"</span></li>
  </ul>
}

view Label(y: Int, words: Str) {
  <span class="level" style.top="{y * 100 / height}%">{words}</span>
}

view Reading() {
  live subject = if @pointed_round is none { stage.chosen } else { @pointed_round }
  live words = @subject.map(round => chart.caption(stage.timeline.score, round))

  <p class="reading" class.hint={@words is none}>
    {@words else "Each column is a two-second round. Press one, or drag along them, to go back."}
  </p>
}

view Staff() {
  // Most ticks add nothing to the score, and so needn't work out its columns again.
  live steady = stage.timeline.score.at_end_of_round()
  live columns = chart.columns(@steady)
  live shares = chart.line(@columns.map(column => column.share), @oldest)
  live abandoned = chart.line(@steady.abandoned, @oldest)
  live solo: List<Size> = match pointing.pointed_at {
    some(:male(male)) => chart.solo(@steady, male.id)
    else => []
  }

  <svg
    viewBox="0 0 {width} {height}"
    preserveAspectRatio="none"
    role="img"
    aria-label="The calls of each round, and the share of them that had room"
    on.pointerdown={press(event)}
    on.pointermove={move(event)}
    on.pointerup={@dragging = none}
    on.pointercancel={@dragging = none}
    on.pointerleave={@pointed_slot = none}
  >
    <rect class="lane" y={calls_top} width={most_rounds} height={period}/>
    <g class.has-solo={not @solo.is_empty()} transform="translate({-@oldest} 0)">
      for column in @columns { <Round column={column}/> }
      for tick in @solo { <Solo tick={tick}/> }
    </g>
    <g transform="translate(0 {line_top}) scale(1 {F64(line_height) / 100.0})">
      <rect class="lane" width={most_rounds} height="100"/>
      <path class="abandoned" d={@abandoned}/>
      <path class="share" d={@shares}/>
    </g>
    if stage.chosen is some(round) {
      slot = round - @oldest
      <rect class="later" x={slot + 1} width={@columns.size - slot - 1} height={height}/>
      <rect class="chosen" x={slot} width="1" height={height}/>
    }
    if @pointed_round is some(round) {
      <rect class="pointed" x={round - @oldest} width="1" height={height}/>
    }
  </svg>
  <span class="now" style.left="{F64(@columns.size * 100) / F64(width)}%">"now"</span>
}

view Round(column: Column) {
  <g class="round" data-round={column.round} transform="translate({column.round} 0)">
    if column.is_flagged {
      <path class="pole" d="M0.1 1V{line_top + line_height}"/>
      <path class="flag" d="M0.1 15V1L0.95 5.5L0.1 10"/>
    }
    for k, note in column.notes key k { <Mark note={note}/> }
  </g>
}

view Mark(note: Note) {
  (r, g, b) = if note.is_decoy { (255, 255, 255) } else { hues.channels(note.moment) }
  weight = 1.6 + F64(note.calls) * 0.9

  // A decoy's is narrow, so that a frog's at the same moment shows on each side of it.
  inset = if note.is_decoy { 0.25 } else { 0.06 }

  <rect
    class="mark"
    x={inset}
    y={F64(calls_top + note.moment) - weight / 2.0}
    width={1.0 - inset * 2.0}
    height={weight}
    fill="rgb({r} {g} {b})"
  />
}

// A bead in his color, with a white rim.
view Solo(tick: Size) {
  (r, g, b) = hues.channels(beat.phase_of(tick))
  dot = "M{tick / period}.5 {calls_top + tick % period}h0"

  <path class="rim" d={dot}/>
  <path class="solo" d={dot} stroke="rgb({r} {g} {b})"/>
}
