// Eggs and tadpoles, which glow under the water.
import shading { Rgb, direction, rgb, sin, smoothstep }
import ../pond/brood { Young, hatching_ticks, last_tick }
import ../pond/pond { Pond }
import ./hues
import ./streak { Streak }

// A silent father has no color to pass on.
const silver = rgb(0.5, 0.58, 0.62)
const tail_joints = 3

pub fn streaks(pond: Pond) -> List<Streak> {
  var streaks = List<Streak>()
  for young in pond.young {
    age = F32(pond.habitat.now - young.laid)
    glow = smoothstep(0, 60, age) * smoothstep(F32(last_tick), F32(last_tick) * 0.6, age)
    color = (young.phase.map(hues.of_phase) else silver) * glow
    hatched = smoothstep(-40, 40, age - F32(hatching_ticks))
    if hatched < 1 { add_egg(edit streaks, young, color * (1 - hatched)) }
    if hatched > 0 {
      add_tadpole(edit streaks, young, color * hatched, pond.habitat.time())
    }
  }

  streaks
}

fn add_egg(edit streaks: List<Streak>, young: Young, color: Rgb) {
  streaks.push(Streak { from: young.at, to: young.at, radius: 0.5, color: color * 0.16 })
  streaks.push(Streak { from: young.at, to: young.at, radius: 0.19, color: color * 1.3 })
}

// A wave runs down the tail, which thins and dims toward its tip.
fn add_tadpole(edit streaks: List<Streak>, young: Young, color: Rgb, time: F32) {
  forward = direction(young.heading)
  streaks.push(Streak {
    from: young.at + forward * 0.22,
    to: young.at,
    radius: 0.28,
    color: color * 0.36,
  })

  var joint = young.at - forward * 0.25
  for k in 0..tail_joints {
    along = F32(k + 1) / F32(tail_joints)
    next = joint
      - direction(young.heading + sin(time * 13 + young.seed - along * 3.5) * along * 0.8) * 0.45
    streaks.push(Streak {
      from: joint,
      to: next,
      radius: 0.14 - along * 0.08,
      color: color * 0.2,
      halo: 0.1,
    })

    joint = next
  }
}
