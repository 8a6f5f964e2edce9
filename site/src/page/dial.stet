// A clock face for one round. Each caller is a dot at the moment when he calls, so a team is a
// spoke, and the gaps are plain to see.
import math { tau }
import ../draw/hues
import ../rules/beat { Gap, Phase, call_ticks, period }
import ./census { Census, Dot }

const rim = 54.0
const hub = 17.0

// The middle of the dial is (0, 0), and phase 0 is at the top.
fn point(phase: Int, radius: F64) -> (F64, F64) {
  angle = F64(phase) * tau / F64(period)
  (angle.sin() * radius, -angle.cos() * radius)
}

// `gap` is the one that the caller under the pointer aims for.
pub view Dial(census: Census, now: Phase, gap: Gap?) {
  <svg class="clock" viewBox="-62 -62 124 124" role="img" aria-label="When each frog calls">
    <circle class="face" r="61"/>
    for phase in 0..period by 2 { <Tick phase={phase}/> }
    if gap is some(longest) { <Wedge gap={longest}/> }
    <line class="hand" y1={-hub} y2={-rim} transform="rotate({now * 360 / period})"/>
    for k, dot in census.dots key k { <Caller dot={dot}/> }
    <text class="team-count" y="3">"{census.teams.size}"</text>
    <text class="team-word" y="12">
      if census.teams.size == 1 { "team" } else { "teams" }
    </text>
  </svg>
}

// One dash of a thick circle, whose length is measured in ticks. It stops half a call short at each
// end, so that even a gap of a whole round shows where it begins.
view Wedge(gap: Gap) {
  <circle
    class="gap"
    r={(rim + hub) / 2.0}
    stroke-width={rim - hub}
    pathLength={period}
    stroke-dasharray="{max(gap.length - call_ticks, 0)} {period}"
    transform="rotate({(gap.start + call_ticks / 2) * 360 / period - 90})"
  />
}

view Tick(phase: Phase) {
  (r, g, b) = hues.channels(phase)

  <line
    y1={-rim - 2.0}
    y2={-rim - 4.5}
    stroke="rgb({r} {g} {b})"
    transform="rotate({phase * 360 / period})"
  />
}

// A stack runs in from the rim, and its dots close up so that even a tall one stops at the hub.
view Caller(dot: Dot) {
  (x, y) = point(dot.phase, hub + (rim - hub - 3.0) * (F64(dot.rank) * -0.15).exp())
  (r, g, b) = hues.channels(dot.phase)

  <circle class="caller" class.decoy={dot.is_decoy} cx={x} cy={y} r="2.3" fill="rgb({r} {g} {b})"/>
}
