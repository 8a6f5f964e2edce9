// How each kind of frog looks at this moment.
import math { pi }
import shading { Rgb, fract, rgb, saturate, sin, smoothstep, sqrt }
import ../pond/body { Body }
import ../pond/decoys { Decoy }
import ../pond/females { Female }
import ../pond/habitat { Habitat }
import ../pond/males { Male }
import ../pond/pond { Pond }
import ../pond/shore
import ../rules/beat { call_ticks }
import ../rules/roster { full_reserve }
import ./figure { Figure }
import ./hues

// The lowest come first, so that those in the air are drawn over them.
pub fn figures(pond: Pond) -> List<Figure> {
  living = pond.females.map(of_female) + pond.males.map(male => of_male(male, pond.habitat))
  (living + pond.decoys.map(decoy => of_decoy(decoy, pond.habitat.now))).sorted_by(
    figure => figure.lift
  )
}

fn of_body(body: Body, size: F32, skin: Rgb) -> Figure {
  Figure {
    at: body.at,
    heading: body.heading,
    size,
    skin,
    stretch: max(saturate(body.lift() * 1.5), kick(body)),
    sunk: if body.footing is :water { 1 } else { 0 },
    lift: body.lift() * 3,
  }
}

// The legs snap straight and are drawn up slowly. At rest in the water they hang half open.
fn kick(body: Body) -> F32 {
  if body.footing is not :water { return 0 }
  0.22 + smoothstep(0, 0.13, body.stroke) * smoothstep(1, 0.45, body.stroke) * 0.78
}

// She's large and pale, and fades into the grass as she goes up the bank.
fn of_female(female: Female) -> Figure {
  figure = of_body(female.body, 1.3, rgb(1.15, 0.78, 0.42))
  opacity = smoothstep(-4, 0, shore.depth(female.body.at))
  Figure { ..figure, accent: rgb(0.75, 0.55, 0.4), girth: 1.2, opacity }
}

// A strong voice goes with a large body, and he grows thin as he spends his reserve. Only a caller
// wears a color.
fn of_male(male: Male, habitat: Habitat) -> Figure {
  power = F32(male.song.power)
  skin = rgb(0.22, 0.46, 0.08).mix(rgb(0.36, 0.48, 0.1), fract(power * 0.37))
  girth = F32(habitat.roster.reserve_of(male.id)) / F32(full_reserve)
  figure = Figure { ..of_body(male.body, 0.8 + power * 0.003, skin), girth }
  if male.role is :clasping { return Figure { ..figure, sunk: figure.sunk * 0.1 } }
  if male.role is not :calling { return Figure { ..figure, accent: skin * 0.15 } }

  sacs = male.song.last_call.map(start => swelling(habitat.now - start)) else 0
  Figure { ..figure, accent: hues.of_phase(male.song.phase()), sacs }
}

fn of_decoy(decoy: Decoy, now: Size) -> Figure {
  Figure {
    at: decoy.at,
    heading: decoy.heading,
    size: 1,
    skin: rgb(0.75, 0.8, 0.88),
    accent: hues.of_phase(decoy.phase),
    sacs: decoy.last_call.map(start => swelling(now - start)) else 0,
    girth: 1,
  }
}

// The sacs fill quickly, and take a little longer than the call to empty.
fn swelling(ticks_since_call: Int) -> F32 {
  progress = saturate(F32(ticks_since_call + 1) / F32(call_ticks + 12))
  saturate(sin(sqrt(progress) * pi) * 1.1)
}
