// Fireflies, which wander over the water and are what the silent males live on.
import math { tau }
import shading { Vec2, direction, noise, vec2 }
import ../rules/roster { MaleId, full_reserve, male_count }
import ./body { angle_of }
import ./habitat { Habitat }
import ./males { Male }
import ./shore

const count = 34
const meal = 12
const tongue_reach: F32 = 8
const ticks_to_swallow = 14
const ticks_between_meals = 400

// A firefly that's caught is reeled in for `ticks_to_swallow`, and a new one then lights up.
pub data Catch { by: MaleId, tick: Size }
pub data Firefly { at: Vec2, heading: F32, seed: F32, born: Size, caught: Catch? = none }

fn Firefly.new(edit habitat: Habitat) -> Firefly {
  Firefly {
    at: shore.random_place(edit habitat.rng, -4),
    heading: habitat.between(0, tau),
    seed: habitat.between(0, 100),
    born: habitat.now,
  }
}

pub fn swarm(edit habitat: Habitat) -> List<Firefly> {
  List.filled_by(count, _ => Firefly(edit habitat))
}

// What a male gets at the tick `now` from the fireflies that he has caught.
pub spec fn food_for(id: MaleId, flies: [Firefly], now: Int) -> Int {
  meal * flies.count(
    fly => fly.caught is some(caught) and caught.by == id and now - caught.tick >= ticks_to_swallow
  )
}

pub fn step(edit flies: [Firefly], edit males: [Male], edit habitat: Habitat) {
  claim every id in 0..male_count {
    habitat.roster.reserve_of(id)
      == min(old habitat.roster.reserve_of(id) + food_for(id, old flies, habitat.now), full_reserve)
  }

  // No catch is swallowed twice, and only a silent male makes one.
  claim every k, fly in flies { is_fair(fly.caught, old flies[k], old males, habitat.now) }

  for edit fly in flies {
    if copy fly.caught is some(caught) {
      fly.reel_in(caught, males[caught.by], edit habitat)
    } else {
      fly.wander(habitat.time())
    }
  }

  for edit male in males {
    invariant every k, fly in flies { is_fair(fly.caught, old flies[k], old males, habitat.now) }

    if is_hungry(male, habitat) { snap(edit male, edit flies, habitat.now) }
  }
}

// A catch has either just been made, or is the same as before and not yet swallowed.
spec fn is_fair(held: Catch?, before: Firefly, males: [Male], now: Int) -> Bool {
  caught = held else return true
  if caught.tick == now
      and any male in males { male.id == caught.by and male.role is :waiting(_) } {
    return true
  }

  caught == before.caught and now - caught.tick < ticks_to_swallow
}

fn Firefly.wander(edit self, time: F32) {
  @heading += (noise(vec2(@seed, time * 0.5)) - 0.5) * 0.09
  @at += direction(@heading) * 0.065
  if shore.depth(@at) < -5 { @heading = angle_of(@at * -1) }
}

fn is_hungry(male: Male, habitat: Habitat) -> Bool {
  male.role is :waiting(_)
    and male.body.footing is :water
    and habitat.now >= male.next_meal
    and habitat.roster.reserve_of(male.id) < full_reserve
}

fn snap(edit male: Male, edit flies: [Firefly], now: Size) {
  at = male.body.at
  prey = flies.find_where(fly => fly.caught is none and (fly.at - at).length() < tongue_reach)
    else return
  male.body.heading = angle_of(flies[prey].at - at)
  flies[prey].caught = Catch { by: male.id, tick: now }
  male.next_meal = now + ticks_between_meals
}

fn Firefly.reel_in(edit self, caught: Catch, male: Male, edit habitat: Habitat) {
  ticks = habitat.now - caught.tick
  if ticks > 5 { @at = @at.mix(male.body.mouth(), 0.3) }
  if ticks < ticks_to_swallow { return }
  habitat.roster.feed(caught.by, meal)
  self = Firefly(edit habitat)
}
