// The eddy under the viewer's hand, shown as flecks of foam that spiral in.
import math { tau }
import shading { Vec2, direction, fract, random, sin }
import ../pond/hand { Hand, eddy_reach }
import ./night { moonlight }
import ./streak { Streak }

const fleck_count = 220

pub fn streaks(hand: Hand, time: F32) -> List<Streak> {
  if hand.eddy() == 0 { return [] }
  List.filled_by(fleck_count, k => {
    progress = fract(time * 0.3 + random(k))
    start = random(k + fleck_count) * tau
    Streak {
      from: hand.at + on_spiral(start, progress),
      to: hand.at + on_spiral(start, progress + 0.03),
      radius: 0.08,
      color: moonlight * (hand.eddy() * sin(progress * tau / 2) * progress * 0.7),
    }
  })
}

fn on_spiral(start: F32, progress: F32) -> Vec2 {
  direction(start - progress * progress * 3) * (eddy_reach * 0.8 * (1.05 - progress))
}
