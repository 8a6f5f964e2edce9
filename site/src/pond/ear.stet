// What a female makes of the chorus. She judges each call as it ends, and steers by the loudest of
// those that stood clear.
import ../rules/beat { call_ticks, max_shift, period }
import ../rules/hearing { Bearing }
import ../rules/roster { Call, Spot, Voice }
import ./habitat { Habitat }

// She doesn't notice a call that's fainter than this. An average male carries some fifty units.
const faintest = 400

// `passed_over` has the callers whom she has visited and turned down. `muddled_at` is the last tick
// when a call was drowned out and left her with no bearing.
pub type Ear {
  pub readonly bearing: Bearing? = none,
  pub readonly muddled_at: Size? = none,
  pub readonly passed_over: List<Voice> = [],
}
  // Only listening gives her a bearing.
  claim every method except [listen, judge] { @bearing is none or @bearing == old @bearing }

pub fn Ear.new() -> Ear { Ear {} }

pub fn Ear.listen(edit self, at: Spot, habitat: Habitat) {
  claim is_honest(@bearing, old @bearing, at, habitat)
  claim if (old self).is_offered_bearing(at, habitat) { @bearing is not none }

  // A caller who has missed his turn has fallen silent.
  if @bearing is some(old_one)
      and habitat.now - old_one.call.start > period + max_shift + call_ticks {
    @bearing = none
  }

  for call in habitat.recent {
    if call.start + call_ticks == habitat.now { @judge(call, habitat.recent, at) }
  }
}

// She keeps her bearing, or loses it, or takes one from a call that has just ended and was clear.
pub spec fn is_honest(bearing: Bearing?, before: Bearing?, at: Spot, habitat: Habitat) -> Bool {
  bearing is none or bearing == before or is_fresh(bearing, at, habitat)
}

spec fn is_fresh(bearing: Bearing?, at: Spot, habitat: Habitat) -> Bool {
  any call in habitat.recent {
    call.start + call_ticks == habitat.now
      and bearing == hearing.take_bearing(call, habitat.recent, at)
  }
}

// She has no bearing, and a clear call has just ended that she has no reason to ignore.
pub spec fn Ear.is_offered_bearing(self, at: Spot, habitat: Habitat) -> Bool {
  @bearing is none and any call in habitat.recent {
    call.start + call_ticks == habitat.now
      and hearing.take_bearing(call, habitat.recent, at) is not none
      and hearing.loudness(call, at) >= faintest
      and not @passed_over.has(call.voice)
  }
}

fn Ear.judge(edit self, call: Call, calls: [Call], at: Spot) {
  if not @is_drawn_to(call, at) { return }
  if hearing.take_bearing(call, calls, at) is some(bearing) {
    (@bearing, @muddled_at) = (bearing, none)
    return
  }

  if @bearing?.call.voice == call.voice { @bearing = none }
  if @bearing is none { @muddled_at = call.start + call_ticks }
}

fn Ear.is_drawn_to(self, call: Call, at: Spot) -> Bool {
  loudness = hearing.loudness(call, at)
  if loudness < faintest or @passed_over.has(call.voice) { return false }
  followed = @bearing?.call else return true
  followed.voice == call.voice or loudness > hearing.loudness(followed, at)
}

// Turns down the caller whom she was following, for good.
pub fn Ear.pass_over(edit self) {
  if @bearing.take() is some(bearing) { @passed_over.push(bearing.call.voice) }
}
