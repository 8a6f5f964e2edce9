// The small bright things that hang over the pond.
import shading { rgb, saturate, sin, smoothstep }
import ../pond/fireflies { Firefly }
import ../pond/pond { Pond }
import ./streak { Streak }

const firefly_light = rgb(2.2, 2.3, 0.35)
const tongue_pink = rgb(0.9, 0.22, 0.28)

pub fn streaks(pond: Pond) -> List<Streak> {
  var streaks = List<Streak>()
  for fly in pond.fireflies { add_firefly(edit streaks, fly, pond) }
  streaks
}

fn add_firefly(edit streaks: List<Streak>, fly: Firefly, pond: Pond) {
  now = pond.habitat.now
  var glow = smoothstep(0.1, 0.95, sin(pond.habitat.time() * 1.3 + fly.seed)) * 0.92 + 0.08
  if fly.caught is some(caught) {
    mouth = pond.males[caught.by].body.mouth()
    tip = mouth.mix(fly.at, saturate(F32(now - caught.tick + 1) / 5))
    streaks.push(Streak { from: mouth, to: tip, radius: 0.16, color: tongue_pink })
    glow = 1
  }

  color = firefly_light * (glow * saturate(F32(now - fly.born) / 90))
  streaks.push(Streak { from: fly.at, to: fly.at, radius: 0.17, color, halo: 2 })
}
