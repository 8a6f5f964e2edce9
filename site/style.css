@import "stet/look";
@palette { color: #5fc9a8 }

:root {
  --ink: #dbe9e6;
  --faint: #93aaa8;
  --glass: rgb(3 10 14 / 0.72);
  --edge: clamp(0.6rem, 1.6vmin, 1.4rem);
  --dial: clamp(6.5rem, 20vmin, 12rem);
}

html, body { margin: 0; height: 100%; overflow: hidden; background: #02060a; }
main { color: var(--ink); }
canvas { position: fixed; inset: 0; width: 100%; height: 100%; touch-action: none; cursor: crosshair; }
canvas:focus-visible { outline: 2px solid var(--primary); outline-offset: -2px; }
canvas.can-grab { cursor: grab; }
canvas.can-grab:active { cursor: grabbing; }
.notice { position: fixed; inset: 45% 1rem auto; text-align: center; }

/* What's only there to be read lets the pointer through to the pond. */
main > header, .figures, .dial, .caption {
  position: fixed;
  pointer-events: none;
  user-select: none;
  text-shadow: 0 1px 6px #000, 0 0 2px #000;
}

main > header { display: block; top: var(--edge); left: calc(var(--edge) * 1.3); max-width: 19rem; }
main > header p { margin: 0.3rem 0 0; font-size: 0.8rem; line-height: 1.35; color: var(--faint); }
h1 { margin: 0; font: italic 400 clamp(1.2rem, 3.6vmin, 2rem)/1.15 Georgia, serif; }

.figures {
  top: var(--edge);
  right: calc(var(--edge) * 1.3);
  display: grid;
  grid-template-columns: repeat(3, auto);
  gap: 0.35rem 1.1rem;
  margin: 0;
  line-height: 1.2;
  text-align: right;
}
.figures div { display: flex; flex-direction: column-reverse; }
.figures dt { font-size: 0.68rem; color: var(--faint); }
.figures dd { margin: 0; font-size: 1.05rem; font-variant-numeric: tabular-nums; }

.dial { bottom: var(--edge); left: var(--edge); width: var(--dial); height: auto; }
.dial .face { fill: var(--glass); }
.dial line { stroke-width: 1.1; stroke-linecap: round; opacity: 0.6; }
.dial .hand { stroke: var(--ink); stroke-width: 0.8; opacity: 0.7; }
.dial .gap { fill: none; stroke: #bfe6ff; opacity: 0.17; }
.dial .decoy { stroke: white; stroke-width: 1.4; }
.dial text { text-anchor: middle; fill: var(--ink); }
.dial .team-count { font-size: 16px; }
.dial .team-word { font-size: 7.5px; fill: var(--faint); }

.caption {
  bottom: var(--edge);
  left: 50%;
  translate: -50%;
  width: max-content;
  max-width: calc(100vw - 31rem);
  margin: 0;
  padding: 0.3rem 0.9rem;
  border-radius: 1rem;
  background: var(--glass);
  font-size: 0.82rem;
  line-height: 1.35;
  text-align: center;
}

.controls {
  position: fixed;
  right: var(--edge);
  bottom: var(--edge);
  display: grid;
  gap: 0.2rem;
  padding: 0.45rem 0.5rem 0.3rem;
  border-radius: 0.9rem;
  background: var(--glass);
  user-select: none;
}
.controls .buttons, .attention { display: flex; align-items: center; justify-content: space-between; }
.attention span { width: min-content; padding: 0 0.5rem; font-size: 0.68rem; line-height: 1.15; color: var(--faint); }
.attention .segmented { background: rgb(150 220 230 / 0.08); }
.attention [aria-pressed="true"] { background: var(--primary); color: var(--primary-foreground); }

dialog { width: 38rem; background: #07141a; }
dialog h2 { outline: none; }
dialog p { color: var(--ink); }

/* Buttons are larger on a touch screen. */
@media (pointer: coarse) {
  .attention .segmented { padding: 0; }
  .attention button { min-width: 2.75rem; min-height: 2.75rem; }
  .caption { max-width: calc(100vw - 39rem); }
}

/* Without room between the dial and the buttons, the caption goes above them. */
@media (max-width: 50rem) and (orientation: portrait), (max-width: 40rem), (max-width: 60rem) and (pointer: coarse) {
  .caption { bottom: calc(var(--dial) + var(--edge) + 0.4rem); max-width: calc(100vw - 1.5rem); }
}

/* A small window gives the pond all the room that it can. */
@media (max-width: 44rem), (max-height: 32rem) {
  main > header { max-width: 8rem; }
  main > header p, .caption.spare { display: none; }
  .caption { font-size: 0.75rem; }
  .figures { gap: 0.1rem 0.7rem; }
  .figures dd { font-size: 0.9rem; }
}

/* The narrowest phones have only just room for the title beside the figures. */
@media (max-width: 21rem) {
  main > header { max-width: 6.5rem; }
}

/* A phone gathers the dial, the caption and the buttons in a dock, and the pond is fitted to the
   room that's left. The caption has a slot of its own, so nothing moves when it changes. */
@media (width <= 430px), (height <= 430px) {
  :root { --dial: 5.75rem; }
  main { position: fixed; inset: 0; display: flex; flex-direction: column; }
  .room { flex: 1; }
  .dock {
    display: grid;
    grid-template: "caption caption" 2.75rem "dial controls" auto / var(--dial) minmax(0, 1fr);
    gap: 0.25rem;
    place-items: end;
    padding: 0 0.375rem 0.375rem;
  }
  .dial, .caption, .controls { position: relative; inset: auto; }
  .dial { grid-area: dial; }
  .controls { grid-area: controls; gap: 0; padding: 0.125rem; }
  .caption {
    grid-area: caption;
    place-self: center;
    translate: none;
    max-width: 100%;
    max-height: 100%;
    overflow: hidden;
    padding-inline: 0.5rem;
  }
}

/* Where the dial won't fit beside the buttons, it goes above them, beside the caption. */
@media (width < 23.5rem) and (pointer: coarse), (height <= 430px) and (aspect-ratio >= 2) {
  .dock { grid-template: "dial caption" var(--dial) "controls controls" auto / var(--dial) minmax(0, 1fr); }
  .controls { justify-self: stretch; }
}

/* In a stubby window, that would leave the pond less than two thirds of its length. */
@media (21rem < width < 23.5rem) and (height <= 37.5rem) and (pointer: coarse) {
  :root { --dial: 5rem; }
}

/* A phone on its side has the dock along the bottom, or down the right if it's wide enough. */
@media (height <= 430px) and (1 < aspect-ratio < 2) {
  .dock { grid-template: "dial caption controls" var(--dial) / var(--dial) minmax(0, 1fr) auto; }
}

@media (height <= 430px) and (aspect-ratio >= 2) {
  main { flex-direction: row; }
  .dock { align-self: end; width: 17.5rem; }
}
