// When to call. Time is counted in ticks, and every caller calls about once in each round of
// `period` ticks. So a caller's timing is a place on a circle, which is called his phase.

pub const ticks_per_second = 60
pub const period = 120
pub const call_ticks = 16

// A frog can only hurry or delay his next call by this much, so a large change takes several.
pub const max_shift = 12

pub type Phase = Int where 0 <= it < period
pub type GapLength = Int where 1 <= it <= period

// The time from the start of one call to the start of the next.
pub data Gap { start: Phase, length: GapLength }

pub fn phase_of(tick: Int) -> Phase { tick.floor_mod(period) }

pub fn ticks_until(from: Phase, to: Phase) -> Phase {
  claim phase_of(from + result) == to

  if from <= to { to - from } else { to - from + period }
}

// How far apart two phases are, by the shorter way around.
pub fn distance(a: Phase, b: Phase) -> Phase {
  claim result == min((a - b).abs(), period - (a - b).abs())

  min(ticks_until(a, b), ticks_until(b, a))
}

// None of the calls begins inside the gap.
spec fn is_silent(gap: Gap, calls: [Phase]) -> Bool {
  every call in calls {
    call == gap.start or ticks_until(gap.start, call) >= gap.length
  }
}

// A call at this phase would overlap none of the others.
spec fn is_clear(phase: Phase, calls: [Phase]) -> Bool {
  every call in calls { distance(phase, call) >= call_ticks }
}

fn gap_after(start: Phase, calls: [Phase]) -> Gap {
  claim result.start == start and is_silent(result, calls)
  claim result.length == period or calls.has(phase_of(start + result.length))

  var length: GapLength = period
  for call in calls {
    if call != start { length = min(length, ticks_until(start, call)) }
  }

  Gap { start, length }
}

fn Gap.middle(self) -> Phase { phase_of(@start + @length / 2) }

// Of two gaps that are equally long, a frog prefers the one nearer to his `own` phase.
pub fn longest_gap(tracked: [Phase], own: Phase) -> Gap? {
  claim (result is none) == tracked.is_empty()
  claim if result is some(gap) { tracked.has(gap.start) and is_silent(gap, tracked) }
  claim if result is some(gap) {
    every other: Gap {
      if tracked.has(other.start) and is_silent(other, tracked) { other.length <= gap.length }
    }
  }

  tracked
    .map(start => gap_after(start, tracked))
    .max_by(gap => (gap.length, -distance(own, gap.middle())))
}

// The goal is in the middle third of the longest gap. A frog who tracks nobody keeps his own phase.
pub spec fn is_well_aimed(goal: Phase, own: Phase, tracked: [Phase]) -> Bool {
  gap = longest_gap(tracked, own) else return goal == own
  gap.length / 3 <= ticks_until(gap.start, goal) <= gap.length - gap.length / 3
}

// He never aims to call over a tracked neighbor if there's any moment when he wouldn't have to.
pub spec fn is_clear_if_possible(goal: Phase, tracked: [Phase]) -> Bool {
  every phase: Phase {
    if is_clear(phase, tracked) { is_clear(goal, tracked) }
  }
}

// The phase that a frog aims for, which is in the middle third of the longest gap among the
// neighbors that he tracks. Within that third he falls in with the `distant` callers, and that's
// what gathers the pond into a few teams.
pub fn aim(own: Phase, tracked: [Phase], distant: [Phase]) -> Phase {
  claim is_well_aimed(result, own, tracked)
  claim is_clear_if_possible(result, tracked)

  gap = longest_gap(tracked, own) else return own
  margin = max(gap.length / 3, min(call_ticks, gap.length / 2))
  var best = gap.length / 2
  for offset in margin..=gap.length - margin {
    invariant margin <= best <= gap.length - margin

    if company(phase_of(gap.start + offset), distant)
        > company(phase_of(gap.start + best), distant) {
      best = offset
    }
  }

  prove every phase: Phase {
    if is_clear(phase, tracked) { gap.length >= 2 * call_ticks }
  } by {
    clear_phase_needs_room(phase, tracked, own)
  }

  phase_of(gap.start + best)
}

// A clear phase lies in the gap after the last call before it, so that gap has room for two calls.
proof fn clear_phase_needs_room(phase: Phase, tracked: [Phase], own: Phase) {
  claim if is_clear(phase, tracked) and longest_gap(tracked, own) is some(gap) {
    gap.length >= 2 * call_ticks
  }

  if is_clear(phase, tracked) and tracked.min_by(call => ticks_until(call, phase)) is some(last) {
    prove is_silent(Gap { start: last, length: 2 * call_ticks }, tracked)
  }
}

// How much a call at this phase would overlap the others.
fn company(phase: Phase, calls: [Phase]) -> Int {
  calls.sum(call => max(call_ticks - distance(phase, call), 0))
}

// How many ticks late, or early if it's negative, a frog makes his next call to reach his goal.
pub fn shift_toward(own: Phase, goal: Phase) -> Int {
  claim -max_shift <= result <= max_shift
  claim distance(phase_of(own + result), goal) == max(distance(own, goal) - max_shift, 0)

  ahead = ticks_until(own, goal)
  if ahead <= period / 2 { min(ahead, max_shift) } else { max(ahead - period, -max_shift) }
}
