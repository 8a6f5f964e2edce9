/* First comes how each part looks, then what a small window or a touch screen changes in that, and
   last where the parts go. */
@import "stet/look";
@palette { color: #5fc9a8 }

:root {
  --ink: #dbe9e6;
  --faint: #93aaa8;
  --glass: rgb(3 10 14 / 0.72);
  --amber: #ffc978;
  --edge: clamp(0.6rem, 1.6vmin, 1.4rem);
  --large-dial: clamp(6.5rem, 20vmin, 12rem);
  --small-dial: 5.75rem;
}

/* ## How each part looks */

html, body { margin: 0; height: 100%; overflow: hidden; background: #02060a; }
main { color: var(--ink); }
canvas { position: fixed; inset: 0; width: 100%; height: 100%; touch-action: none; cursor: crosshair; }
canvas:focus-visible { outline: 2px solid var(--primary); outline-offset: -2px; }
canvas.can-grab { cursor: grab; }
canvas.can-grab:active { cursor: grabbing; }
.notice { position: fixed; inset: 45% 1rem auto; text-align: center; }

/* What's only there to be read lets the pointer through to the pond. */
main > header, .figures, .caption {
  pointer-events: none;
  user-select: none;
  text-shadow: 0 1px 6px #000, 0 0 2px #000;
}

main > header { position: fixed; display: block; top: var(--edge); left: calc(var(--edge) * 1.3); max-width: 19rem; }
main > header p { margin: 0.3rem 0 0; font-size: 0.8rem; line-height: 1.35; color: var(--faint); }
h1 { margin: 0; font: italic 400 clamp(1.2rem, 3.6vmin, 2rem)/1.15 Georgia, serif; }

/* The past has an amber frame, and a sign in place of the words under the title. A press on the sign
   doesn't reach the pond. */
.in-the-past::after { content: ""; position: fixed; inset: 0; box-shadow: inset 0 0 0 2px var(--amber), inset 0 0 2.5rem rgb(255 201 120 / 0.14); pointer-events: none; }
main.in-the-past > header p { display: none; }
.past { display: flex; flex-wrap: wrap; align-items: baseline; gap: 0.2rem 0.5rem; max-width: 14rem; margin-top: 0.4rem; color: var(--amber); font-size: 0.85rem; line-height: 1.25; pointer-events: auto; }
.past strong { padding: 0.15rem 0.5rem; border-radius: 1rem; background: var(--amber); color: #241500; text-shadow: none; }
.past small { font-size: 0.75rem; color: var(--ink); }

.figures {
  position: fixed;
  top: var(--edge);
  right: calc(var(--edge) * 1.3);
  width: max-content;
  display: grid;
  grid-template-columns: repeat(3, auto);
  gap: 0.35rem 1.1rem;
  margin: 0;
  line-height: 1.2;
  text-align: right;
}
.figures div { display: flex; flex-direction: column-reverse; }
.figures dt { font-size: 0.68rem; color: var(--faint); }
.figures dd { margin: 0; font-size: 1.05rem; font-variant-numeric: tabular-nums; }

.dial {
  width: var(--dial);
  height: var(--dial);
  padding: 0;
  border-radius: 50%;
  user-select: none;
  cursor: pointer;
}
.dial .clock { display: block; width: 100%; height: 100%; }
.dial .opener {
  position: absolute;
  right: 0;
  bottom: 0;
  display: grid;
  place-items: center;
  width: clamp(1.3rem, 19%, 2rem);
  aspect-ratio: 1;
  border-radius: 50%;
  background: #16302f;
  color: var(--ink);
}
.dial .opener svg { width: 65%; height: auto; }
.dial:is(:focus-visible, [aria-expanded="true"]) .opener { background: var(--primary); color: var(--primary-foreground); }
.dial .face { fill: var(--glass); }
.dial line { stroke-width: 1.1; stroke-linecap: round; opacity: 0.6; }
.dial .hand { stroke: var(--ink); stroke-width: 0.8; opacity: 0.7; }
.dial .gap { fill: none; stroke: #bfe6ff; opacity: 0.17; }
.dial .decoy { stroke: white; stroke-width: 1.4; }
.dial text { text-anchor: middle; fill: var(--ink); }
.dial .team-count { font-size: 16px; }
.dial .team-word { font-size: 7.5px; fill: var(--faint); }

.caption {
  width: max-content;
  margin: 0;
  padding-block: 0.3rem;
  border-radius: 1rem;
  background: var(--glass);
  font-size: 0.82rem;
  line-height: 1.35;
  text-align: center;
}

.controls {
  display: grid;
  gap: 0.2rem;
  padding: 0.45rem 0.5rem 0.3rem;
  border-radius: 0.9rem;
  background: var(--glass);
  user-select: none;
}
.controls .buttons, .attention { display: flex; align-items: center; justify-content: space-between; }
.attention span { width: min-content; padding: 0 0.5rem; font-size: 0.68rem; line-height: 1.15; color: var(--faint); }
.attention .segmented { background: rgb(150 220 230 / 0.08); }
.attention [aria-pressed="true"] { background: var(--primary); color: var(--primary-foreground); }

.score {
  container-type: inline-size;
  display: grid;
  grid-template: "legend legend" auto "staff tools" minmax(0, 1fr) "reading reading" auto / minmax(0, 1fr) auto;
  gap: 0.2rem 0;
  padding: 0.35rem 0.4rem;
  border-radius: 0.9rem;
  background: rgb(3 10 14 / 0.92);
  box-shadow: inset 0 0 0 1px rgb(150 220 230 / 0.1);
  font-size: 0.68rem;
  line-height: 1.25;
  user-select: none;
}
.legend { grid-area: legend; display: flex; justify-content: space-between; margin: 0; padding: 0; list-style: none; color: var(--faint); white-space: nowrap; }
.legend li { margin: 0; }
.legend li::before { content: ""; display: inline-block; width: 1.1em; height: 0.3em; margin-right: 0.3em; vertical-align: middle; }
.for-calls::before { background: linear-gradient(90deg, #ff6555 33%, #59ed59 0 66%, #389eff 0); }
.legend .for-decoys::before { width: 0.5em; background: white; }
.legend .for-room::before { height: 2px; background: var(--primary); }
.legend .for-abandoned::before { height: 0; border-top: 2px dotted rgb(219 233 230 / 0.55); }
.legend .for-flags::before { width: 0.7em; height: 1em; background: var(--amber); clip-path: polygon(0 0, 100% 32%, 15% 62%, 15% 100%, 0 100%); }
.reading { grid-area: reading; min-height: 2lh; margin: 0; font-variant-numeric: tabular-nums; }
.reading.hint { color: var(--faint); }
.tools { grid-area: tools; display: flex; flex-direction: column; justify-content: space-between; }
.tools button { flex: none; }
.tools button + button { color: var(--amber); }

/* The drawing is stretched to fit, so its lines keep a width in pixels. */
.staff { grid-area: staff; position: relative; margin-left: 1.7rem; --bead: 3px; }
.staff svg { position: absolute; width: 100%; height: 100%; overflow: visible; touch-action: none; cursor: pointer; }
.staff path { vector-effect: non-scaling-stroke; stroke-linecap: round; stroke-linejoin: round; }
.staff span { position: absolute; font-size: 0.6rem; color: var(--faint); white-space: nowrap; pointer-events: none; }
.staff .level { right: calc(100% + 0.25rem); translate: 0 -50%; }
.staff .now { top: 38%; translate: 0 -50%; writing-mode: vertical-rl; }
.staff .lane { fill: rgb(150 220 230 / 0.055); }
.staff .flag { fill: var(--amber); stroke: var(--amber); }
.staff .pole { stroke: var(--amber); opacity: 0.22; }
.staff .has-solo .mark { fill-opacity: 0.3; }
.staff .solo { stroke-width: var(--bead); }
.staff .rim { stroke: white; stroke-width: calc(var(--bead) + 2px); }
.staff .share { fill: none; stroke: var(--primary); stroke-width: 1.75; }
.staff .abandoned { fill: none; stroke: var(--ink); stroke-width: 1.5; stroke-dasharray: 1 3; opacity: 0.55; }
.staff .later { fill: #030a0e; opacity: 0.62; }
.staff .chosen { fill: rgb(255 201 120 / 0.14); stroke: var(--amber); vector-effect: non-scaling-stroke; }
.staff .pointed { fill: white; opacity: 0.13; }

@container (width >= 34rem) {
  .legend { justify-content: start; gap: 1.1rem; }
  .legend, .reading { padding: 0.1rem 0 0.1rem 1.7rem; font-size: 0.76rem; }
  .reading { min-height: 0; }
  .staff { --bead: 6px; }
}

@container (width < 34rem) {
  .legend span { display: none; }
}

dialog { width: 38rem; background: #07141a; }
dialog h2 { outline: none; }
dialog p { color: var(--ink); }

/* ## Touch screens and small windows, whether the score is open or closed */

/* Buttons are larger on a touch screen. */
@media (pointer: coarse) {
  .attention .segmented { padding: 0; }
  .attention button { min-width: 2.75rem; min-height: 2.75rem; }
}

/* A small window gives the pond all the room that it can. */
@media (max-width: 44rem), (max-height: 32rem) {
  main > header { max-width: 8rem; }
  main > header p, .caption.spare { display: none; }
  .in-the-past h1, .past small { display: none; }
  .past { margin: 0; font-size: 0.75rem; }
  .caption { font-size: 0.75rem; }
  .figures { gap: 0.1rem 0.7rem; }
  .figures dd { font-size: 0.9rem; }
}

/* A phone packs its buttons closer, and keeps the caption within its slot. */
@media (width <= 430px), (height <= 430px) {
  .controls { gap: 0; padding: 0.125rem; }
  .caption { max-height: 100%; overflow: hidden; }
}

/* The narrowest phones have only just room for the title beside the figures. */
@media (max-width: 21rem) {
  main > header { max-width: 6.5rem; }
}

/* ## Where the panels go

   On a phone, or with the score open, each panel has a slot in a grid, and the pond is fitted to the
   .room that's left. No slot's size depends on its words, so the pond stays put as they change.
   The panels are positioned so that they lie over the canvas. */

.dial, .caption, .controls, .score, .backing { position: relative; }
.dial { grid-area: dial; align-self: end; }
.caption { grid-area: caption; place-self: center; max-width: 100%; padding-inline: 0.5rem; }
.controls { grid-area: controls; place-self: end; }
.score { grid-area: score; }

/* ### With the score closed */

/* Anything larger than a phone has no grid. The pond fills the window, and the panels float along
   its bottom edge, with the caption in the width that the dial and the buttons leave. */
@media (width > 430px) and (height > 430px) {
  main:not(.scoring) { --dial: var(--large-dial); }
  main:not(.scoring) :is(.dial, .caption, .controls) { position: fixed; bottom: var(--edge); }
  main:not(.scoring) .dial { left: var(--edge); }
  main:not(.scoring) .controls { right: var(--edge); }
  main:not(.scoring) .caption { left: 50%; translate: -50%; max-width: calc(100vw - 31rem); padding-inline: 0.9rem; }

  @media (pointer: coarse) {
    main:not(.scoring) .caption { max-width: calc(100vw - 39rem); }
  }

  /* Where they leave too little, the caption goes above them. */
  @media (max-width: 50rem) and (orientation: portrait), (max-width: 40rem), (max-width: 60rem) and (pointer: coarse) {
    main:not(.scoring) .caption { bottom: calc(var(--dial) + var(--edge) + 0.4rem); max-width: calc(100vw - 1.5rem); }
  }
}

/* A phone gathers them in a dock, which has one of the three arrangements that follow. */
@media (width <= 430px), (height <= 430px) {
  main:not(.scoring) { --dial: var(--small-dial); position: fixed; inset: 0; display: flex; flex-direction: column; }
  main:not(.scoring) .room { flex: 1; }
  main:not(.scoring) .dock { display: grid; gap: 0.25rem; padding: 0 0.375rem 0.375rem; }
}

/* Upright, the caption is above the dial and the buttons. */
@media (width <= 430px) and (aspect-ratio <= 1) {
  main:not(.scoring) .dock { grid-template: "caption caption" 2.75rem "dial controls" auto / var(--dial) minmax(0, 1fr); }

  /* Where the dial won't fit beside the buttons, it goes above them, beside the caption. */
  @media (width < 23.5rem) and (pointer: coarse) {
    main:not(.scoring) .dock { grid-template: "dial caption" var(--dial) "controls controls" auto / var(--dial) minmax(0, 1fr); }
    main:not(.scoring) .controls { justify-self: stretch; }
  }
}

/* On its side, the three are in a row along the bottom. */
@media (height <= 430px) and (1 < aspect-ratio < 2) {
  main:not(.scoring) .dock { grid-template: "dial caption controls" var(--dial) / var(--dial) minmax(0, 1fr) auto; }
}

/* If it's twice as wide as it's high, the dock is to the right of the pond. */
@media (height <= 430px) and (aspect-ratio >= 2) {
  main:not(.scoring) { flex-direction: row; }
  main:not(.scoring) .dock {
    align-self: end;
    width: 17.5rem;
    grid-template: "dial caption" var(--dial) "controls controls" auto / var(--dial) minmax(0, 1fr);
  }
  main:not(.scoring) .controls { justify-self: stretch; }
}

/* In a stubby window, a full dial above the buttons would leave the pond less than two thirds of its
   length. */
@media (21rem < width < 23.5rem) and (height <= 37.5rem) and (pointer: coarse) {
  main:not(.scoring) { --dial: 5rem; }
}

/* ### With the score open

   The whole page is the grid. A window has just one of four arrangements, which is narrow, middling,
   wide or low, and each gives its own dial, gutter and slots. */

main.scoring {
  --slot-gap: calc(var(--gutter) - 0.125rem);
  --score-height: clamp(10.5rem, 26vh, 17rem);
  position: fixed;
  inset: 0;
  display: grid;
  gap: var(--slot-gap);
  padding: 0 var(--gutter) var(--gutter);
}
.scoring .dock { display: contents; }

/* The room takes in the left gutter, so the water can reach that edge of the window. */
.scoring .room { grid-area: room; margin-left: calc(var(--gutter) * -1); }

/* The backing keeps a press that just misses a panel from reaching the pond. It lies behind every row
   below the room's, and takes in the gutters to reach the window's sides and bottom. */
.backing { grid-area: 2 / 1 / -1 / -1; margin: 0 calc(var(--gutter) * -1) calc(var(--gutter) * -1); }

/* Narrow: the caption, the score, and then the dial and the buttons are stacked under the pond. */
@media (width < 40rem) and (height > 32rem), (width < 40rem) and (orientation: portrait) {
  main.scoring {
    --dial: var(--small-dial);
    --gutter: 0.375rem;
    grid-template:
      "room    room"     minmax(0, 1fr)
      "caption caption"  2.9rem
      "score   score"    var(--score-height)
      "dial    controls" auto
      / var(--dial) minmax(0, 1fr);
  }
}

/* Middling: the caption goes between the dial and the buttons. */
@media (40rem <= width < 64rem) and (height > 32rem) {
  main.scoring {
    --dial: var(--small-dial);
    --gutter: 0.375rem;
    grid-template:
      "room  room    room"     minmax(0, 1fr)
      "score score   score"    var(--score-height)
      "dial  caption controls" auto
      / var(--dial) minmax(0, 1fr) auto;
  }
}

/* Wide: the score goes between the dial and the buttons, and the caption above the buttons. */
@media (width >= 64rem) and (height > 32rem) {
  main.scoring {
    --dial: var(--large-dial);
    --gutter: var(--edge);
    grid-template:
      "room room  room"     minmax(0, 1fr)
      "dial score caption"  clamp(5.5rem, 19vh, 13rem)
      "dial score controls" auto
      / var(--dial) minmax(0, 1fr) min-content;
  }

  /* The caption wraps to the buttons' width, and doesn't widen their column. */
  .scoring .caption { width: auto; }
}

/* Low: the score is beside the pond, above the buttons. */
@media (height <= 32rem) and (orientation: landscape) {
  main.scoring {
    --dial: var(--small-dial);
    --gutter: 0.375rem;
    --score-width: max(18.2rem, 44vw);
    grid-template:
      "room room    score"    minmax(0, 1fr)
      "dial caption controls" auto
      / var(--dial) minmax(0, 1fr) var(--score-width);
  }
  .score { margin-top: var(--gutter); }
  .scoring .controls { justify-self: stretch; }

  /* The room has about the water's shape and sits low, so any spare height goes to the title and the
     figures. Those keep to the left of the score. */
  .scoring .room { align-self: end; width: calc(100% + var(--gutter)); max-height: 100%; aspect-ratio: 1.65; }
  .scoring .figures { right: calc(var(--score-width) + 0.75rem); column-gap: 0.4rem; }
  main.scoring > header { max-width: 5.2rem; }

  /* The score is in the room's row here. So the backing reaches up across the gap between the rows,
     and runs on behind the score to the window's top, with a gutter to each side of it. */
  .backing { margin-top: calc(var(--slot-gap) * -1); }
  .backing::before { content: ""; position: absolute; right: 0; bottom: 100%; width: calc(var(--score-width) + var(--gutter) * 2); height: 100vh; }
}

/* On the narrowest touch screens, the dial won't fit beside the buttons, and gives way. */
@media (width < 23.5rem) and (pointer: coarse) {
  .scoring .dial { display: none; }
  .scoring .controls { grid-column: 1 / -1; justify-self: stretch; }

  /* The score's longest caption takes four lines here, and has to leave room for its buttons. */
  .reading { line-height: 1.1; }
}

/* Any upright window has a strip of bank beside the pond, whose water is 95.4 by 161.4 units, as in
   lens.stet. It runs from the water across the right gutter. The figures stand there in a column,
   unless it's too narrow for their words, or so wide that they're on it already. */
@media (aspect-ratio < 1) {
  .scoring .room { position: relative; container-type: size; pointer-events: none; }
  .scoring .bank {
    position: absolute;
    right: calc(var(--gutter) * -1);
    width: calc(50cqw - 50cqh * 95.4 / 161.4 + var(--gutter));
    container: bank / inline-size;
  }
}

@container bank (3rem <= width < 16rem) {
  .figures {
    right: clamp(0.25rem, 100cqw - 4.5rem, var(--edge) * 1.3);
    grid-template-columns: auto;
    max-width: calc(100cqw - 0.25rem);
    row-gap: 0.3rem;
  }
}
