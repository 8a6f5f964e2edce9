// What all the pond's creatures share: the time, the pads, the calls in the air and the ripples.
import math { tau }
import random { Rng }
import shading { Vec2, direction }
import ../rules/beat { Phase, call_ticks, max_shift, period }
import ../rules/roster { Call, MaleId, Roster, Spot, Voice, male_count }
import ./pads { Pad }
import ./shore

pub const ripple_ticks = 170

// A call's ripple has that call's phase, and a splash's has none. `reach` is how far it spreads.
pub data Ripple { at: Vec2, born: Size, reach: F32, phase: Phase? = none }

// How many of his loudest neighbors each male keeps track of.
pub type Attention = Int where 1 <= it <= 4

// How the females' searches have ended: with a singer, or with a silent male who got there first.
// `fooled` counts their visits to decoys.
pub data Tally { singers: Size = 0, silent_males: Size = 0, fooled: Size = 0 }

// `air` has the latest call of each voice, for as long as its next may yet come, and frogs time
// theirs by it. `recent` has every call that may yet be judged or drown one that is, even if its
// voice has called again. `swimmers` is where the decoys, and the frogs who are in the water, were
// at the start of this tick.
pub type Habitat {
  pub readonly now: Size = 0,
  pub pads: List<Pad>,
  pub roster: Roster = Roster(),
  pub readonly air: List<Call> = [],
  pub readonly recent: List<Call> = [],
  pub readonly ripples: List<Ripple> = [],
  pub swimmers: List<Vec2> = [],
  pub attention: Attention = 2,
  pub tally: Tally = Tally {},
  pub rng: Rng,
}
  // Nobody is heard once he has missed his turn, and nobody counts as two neighbors.
  claim every call in @air { 0 <= @now - call.start <= period + max_shift }
  claim every a in 0..@air.size {
    every b in 0..a { @air[a].voice != @air[b].voice }
  }

  // No voice has made two calls at one tick.
  claim every call in @recent { call.start < @now or (call.start == @now and @air.has(call)) }
  claim every a in @recent {
    every b in @recent { a == b or a.voice != b.voice or a.start != b.start }
  }

  // A call is recent until each call that overlaps it has ended, and been judged against it.
  claim every call in @air { @recent.has(call) or @now - call.start >= 2 * call_ticks }
  claim every method {
    every call in old @recent { @recent.has(call) or @now - call.start >= 2 * call_ticks }
  }

pub fn Habitat.new(seed: Int) -> Habitat {
  var rng = random.new(seed)
  Habitat { pads: pads.plant(edit rng), rng }
}

// In seconds. It starts over after a few hours, before an F32 is too coarse to animate by.
pub fn Habitat.time(self) -> F32 { F32(@now % 1_000_000) / F32(beat.ticks_per_second) }

// The tick at which a voice last called, if that call is still in the air.
pub spec fn last_heard(air: [Call], voice: Voice) -> Int? {
  air.first_where(call => call.voice == voice)?.start
}

// By this tick, a voice's last call is well over, so another can't collide with it.
pub spec fn Habitat.has_rested(self, voice: Voice, tick: Int) -> Bool {
  if last_heard(@air, voice) is some(start) { tick - start >= 2 * call_ticks } else { true }
}

// What a male has spent at this tick, to judge by what can be heard.
pub spec fn Habitat.spent_by(self, id: MaleId) -> Int {
  if last_heard(@air, :male(id)) == @now { 1 } else { 0 }
}

// No time has passed, and nobody but this voice has called, paid, eaten or changed pads.
pub spec fn only_affects(voice: Voice, before: Habitat, after: Habitat) -> Bool {
  after.now == before.now
    and every other: Voice {
      other == voice or last_heard(after.air, other) == last_heard(before.air, other)
    }
    and every id in 0..male_count {
      voice == :male(id) or after.roster.accounts[id] == before.roster.accounts[id]
    }
}

pub fn Habitat.between(edit self, low: F32, high: F32) -> F32 {
  shore.between(edit @rng, low, high)
}

// The place that's farthest from any pad, of those about ten units away.
pub fn Habitat.open_water_near(self, at: Vec2) -> Vec2 {
  around = List.filled_by(12, k => shore.keep_afloat(at + direction(F32(k) * tau / 12) * 10, 5))
  around.max_by(place => pads.room_at(place, @pads)) else at
}

pub fn Habitat.step(edit self) {
  claim @now == old @now + 1
  claim @air == (old @air).filter(call => @now <= call.start + period + max_shift)
  claim every voice: Voice {
    last_heard(@air, voice) == match last_heard(old @air, voice) {
      some(start) if @now <= start + period + max_shift => start
      else => none
    }
  }

  @now += 1
  now = @now
  @air.retain(call => now - call.start <= period + max_shift)
  @recent.retain(call => now - call.start < 2 * call_ticks)
  @ripples.retain(ripple => now - ripple.born < ripple_ticks)
  pads.step(edit @pads, @time())
}

pub fn Habitat.sound(edit self, call: Call) {
  // A call that was paid for once can't be kept and sounded again later.
  proved require call.start == @now

  // A frog rests between his calls. A decoy needn't, but it can't make two at one tick.
  proved require call.voice is :decoy(_) or @has_rested(call.voice, @now)
  proved require last_heard(@air, call.voice) != @now
  claim @recent == old @recent + [call]
  claim @air == (old @air).filter(other => other.voice != call.voice) + [call]
  claim last_heard(@air, call.voice) == @now and only_affects(call.voice, old self, self)

  @air.retain(other => other.voice != call.voice)
  @air.push(call)
  @recent.push(call)
  @ripples.push(Ripple {
    at: place_of(call.at),
    born: call.start,
    reach: F32(call.power).sqrt() * 2.3,
    phase: beat.phase_of(call.start),
  })
}

pub fn Habitat.splash(edit self, at: Vec2, reach: F32) {
  @ripples.push(Ripple { at, born: @now, reach })
}

// The rules of hearing measure places in whole numbers.
pub fn spot_of(at: Vec2) -> Spot {
  tenths = (at * 10).map(shading.round)
  Spot { x: tenths.x.to_int_clamped(-2000, 2000), y: tenths.y.to_int_clamped(-2000, 2000) }
}

pub fn place_of(spot: Spot) -> Vec2 { shading.vec2(F32(spot.x), F32(spot.y)) / 10 }
