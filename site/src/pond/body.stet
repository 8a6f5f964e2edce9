// How any frog gets about: it turns, leaps, and swims by kicking and gliding.
import math { pi, tau }
import shading { Vec2, clamp, direction, modulo, sin }
import ./habitat { Habitat }
import ./pads { Pad }
import ./shore

const leap_ticks = 30
const longest_leap: F32 = 15
const shortest_leap: F32 = 4
const crouch_ticks = 16

// How far from the edge of a caller's pad it aims to land, so that its body doesn't overhang.
const elbow_room: F32 = 1.5

// `ticks` counts from the takeoff.
pub data Leap { from: Vec2, to: Vec2, ticks: Int = 0 }
pub type Footing = leaf | water | air(Leap)

// `stroke` runs from 0.0 to 1.0 through each kick. `crouch` is the ticks to go before it can leap.
pub data Body {
  at: Vec2,
  heading: F32,
  footing: Footing,
  speed: F32 = 0,
  stroke: F32 = 0,
  crouch: Int = 0,
}

pub fn angle_of(way: Vec2) -> F32 { way.y.atan2(way.x) }

pub fn Body.mouth(self) -> Vec2 { @at + direction(@heading) * 2.3 }

// Turns a little toward a place, and returns how far it still has to turn.
pub fn Body.face(edit self, goal: Vec2, rate: F32 = 0.06) -> F32 {
  turn = modulo(angle_of(goal - @at) - @heading + pi, tau) - pi
  @heading = modulo(@heading + clamp(turn * 0.25, -rate, rate), tau)
  turn.abs()
}

// ## Leaping

pub fn Body.leap_to(edit self, goal: Vec2) {
  @heading = angle_of(goal - @at)
  @footing = :air(Leap { from: @at, to: goal })
  (@speed, @stroke) = (0, 0)
}

// Skitters toward a place, in as many leaps as it takes. Where it can't leap clear of the
// `occupied` pads, it swims straight under them.
pub fn Body.hop_toward(edit self, goal: Vec2, occupied: [Pad], edit habitat: Habitat) {
  if @footing is :air(_) { return }
  @crouch = max(@crouch - 1, 0)
  if @face(goal, rate: 0.2) > 0.2 or @crouch > 0 { return }

  match @landing(goal, occupied) {
    some(place) => @leap_to(place)
    none => @swim_toward(goal, 0, 0.15, edit habitat)
  }
}

// It takes an even share of the way if it can, and otherwise the longest leap that lands clear.
fn Body.landing(self, goal: Vec2, occupied: [Pad]) -> Vec2? {
  if occupied.any(pad => pad.covers(@at)) { return none }

  distance = (goal - @at).length()
  var places: List<Vec2> = [@at.mix(goal, 1 / max((distance / longest_leap).ceil(), 1))]
  var length = min(distance, longest_leap)
  while length >= shortest_leap {
    places.push(@at.mix(goal, length / distance))
    length -= 1
  }

  places.first_where(place => pads.room_at(place, occupied) > elbow_room)
}

// Carries on with a leap, if it's in one.
pub fn Body.fly(edit self, edit habitat: Habitat) {
  :air(leap) = copy @footing else return
  ticks = leap.ticks + 1
  @at = leap.from.mix(leap.to, F32(ticks) / F32(leap_ticks))
  if ticks < leap_ticks {
    @footing = :air(Leap { ..leap, ticks })
    return
  }

  @footing = if pads.room_at(@at, habitat.pads) < 0 { :leaf } else { :water }
  @crouch = crouch_ticks
  habitat.splash(@at, 8)
}

// How high it is, from 0.0 to 1.0 at the top of a leap.
pub fn Body.lift(self) -> F32 {
  :air(leap) = @footing else return 0
  sin(F32(leap.ticks) / F32(leap_ticks) * pi)
}

// ## Swimming

// Each kick adds `power` to its speed. It stops kicking when it's within `near` of the goal.
pub fn Body.swim_toward(edit self, goal: Vec2, near: F32, power: F32, edit habitat: Habitat) {
  if @footing is :air(_) { return }
  if (goal - @at).length() > near and @face(goal) < 0.8 and @stroke == 0 {
    (@speed, @stroke) = (@speed + power, 0.01)
    habitat.splash(@at, 3)
  }

  @glide()
}

pub fn Body.glide(edit self) {
  if @stroke > 0 {
    @stroke = if @stroke < 0.98 { @stroke + 0.016 } else { 0 }
  }

  @footing = :water
  @at += direction(@heading) * @speed
  @speed *= 0.965
}

// Eases a swimmer out from under the pads, off the other swimmers and away from the bank. It's
// gentle, so that a swimmer who's hemmed in can still dive through.
pub fn Body.give_way(edit self, habitat: Habitat) {
  if @footing is not :water { return }
  here = @at
  for pad in habitat.pads { @at += nudge(here, pad.at, pad.radius + 2.2) }
  for swimmer in habitat.swimmers {
    if (swimmer - here).length_squared() > 0.5 { @at += nudge(here, swimmer, 4.5) }
  }

  @at = @at.mix(shore.keep_afloat(@at, 2.5), 0.1)
}

// A small step away from an obstacle, if it's within `reach`.
pub fn nudge(at: Vec2, obstacle: Vec2, reach: F32) -> Vec2 {
  away = at - obstacle
  if away.length_squared() >= reach * reach { return Vec2.zero() }

  // The sideways part slides it around an obstacle that it meets head on.
  outward = away.normalize_or_zero()
  (outward + outward.perpendicular() * 0.25) * min((reach - away.length()) * 0.06, 0.07)
}
