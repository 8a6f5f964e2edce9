// A caller's timing: he listens just before each call, and moves it toward the longest gap.
import shading { Vec2, mix, saturate }
import ../rules/beat { Phase, call_ticks, distance, max_shift, period }
import ../rules/hearing { Neighbors, loudness }
import ../rules/roster { Call, MaleId, Power }
import ./habitat { Habitat, last_heard, only_affects, spot_of }

// A male won't settle where his neighbors' calls add up to this loudness.
pub const unbearable_din = 27_000

// A call that's overlapped by one this loud, where he sits, doesn't stand clear at all.
const ruinous_interference: F32 = 6000

// `due` is the tick of his next call, and `last_call` that of the one before. `listens_at` is when
// he makes his last change to `due`, and is none for the calls that open the night. `clarity` is
// how well his recent calls have stood clear, from 0.0 to 1.0. `annoyance` counts the calls in a
// row that he has made in an unbearable din.
pub data Song {
  singer: MaleId,
  power: Power,
  due: Size = 0,
  listens_at: Size? = none,
  last_call: Size? = none,
  clarity: F32 = 0.5,
  annoyance: Int = 0,
}

// A good singer is both strong and clear.
pub fn Song.quality(self) -> F32 { F32(@power) * @clarity }

pub fn Song.is_between_calls(self, now: Size) -> Bool {
  @last_call is some(start) and now - start == period / 2
}

// A caller will be ready for his next call, and his last is in the air until he makes it. `next` is
// the first tick at which he hasn't yet had his turn.
pub spec fn Song.is_on_time(self, habitat: Habitat, next: Int) -> Bool {
  can_pay = habitat.roster.reserve_of(@singer) > 0
  is_ready = if @last_call is some(start) {
    last_heard(habitat.air, :male(@singer)) == start
      and @listens_at == start + period - max_shift
      and (can_pay or next <= start + period / 2)
  } else {
    can_pay and habitat.has_rested(:male(@singer), @listens_at else @due)
  }

  is_ready and next <= @due and @is_due_after_listening(next)
}

// After the first round, no call is made by an aim that's more than two shifts old.
spec fn Song.is_due_after_listening(self, next: Int) -> Bool {
  tick = @listens_at else return @due <= period
  if next <= tick { @due == tick + max_shift } else { tick <= @due <= tick + 2 * max_shift }
}

pub fn Song.din_at(self, at: Vec2, habitat: Habitat) -> Int {
  ear = spot_of(at)
  habitat.air.filter(call => call.voice != :male(@singer)).sum(call => loudness(call, ear))
}

pub fn Song.phase(self) -> Phase { beat.phase_of(@due) }

pub fn Song.neighbors(self, at: Vec2, habitat: Habitat) -> Neighbors {
  // Every other voice in the air counts, whether it's a frog's or a decoy's.
  spec others = habitat.air.filter(call => call.voice != :male(@singer))
  claim is_permutation(result.tracked + result.distant, others)
  claim result.tracked.size == min(habitat.attention, others.size)
  claim every near in result.tracked {
    every far in result.distant { loudness(near, spot_of(at)) >= loudness(far, spot_of(at)) }
  }

  hearing.neighbors(habitat.air, :male(@singer), spot_of(at), habitat.attention)
}

pub fn phases(calls: [Call]) -> List<Phase> {
  claim result.size == calls.size
  claim every k, call in calls { result[k] == call.start % period }

  calls.map(call => beat.phase_of(call.start))
}

pub fn Song.aim(self, at: Vec2, habitat: Habitat) -> Phase {
  spec tracked = phases(@neighbors(at, habitat).tracked)
  claim beat.is_well_aimed(result, @phase(), tracked)
  claim beat.is_clear_if_possible(result, tracked)

  heard = @neighbors(at, habitat)
  beat.aim(@phase(), phases(heard.tracked), phases(heard.distant))
}

// A newcomer to a pad has been listening on his way, so his first call is already in the gap.
pub fn Song.begin(edit self, at: Vec2, habitat: Habitat) {
  claim @phase() == old @aim(at, habitat)
  claim period / 2 <= @due - habitat.now < period / 2 + period
  claim @listens_at == @due - max_shift

  earliest = habitat.now + period / 2
  @plan_call(earliest + beat.ticks_until(beat.phase_of(earliest), @aim(at, habitat)))
  (@last_call, @clarity, @annoyance) = (none, 0.5, 0)
}

// He'll listen at the last moment when he could still call as early as he's able to.
fn Song.plan_call(edit self, due: Size) { (@due, @listens_at) = (due, due - max_shift) }

// He changes his timing only as he listens. He then reaches his aim, or gets at least seven ticks
// nearer to it. The 7 is this claim's own, so that a slip in `max_shift` would be noticed.
pub spec fn Song.has_heeded_neighbors(self, before: Song, at: Vec2, habitat: Habitat) -> Bool {
  if before.listens_at != habitat.now { return @phase() == before.phase() }
  goal = before.aim(at, habitat)
  @phase() == goal or distance(before.phase(), goal) - distance(@phase(), goal) >= 7
}

pub fn Song.step(edit self, at: Vec2, edit habitat: Habitat) {
  proved require @is_on_time(habitat, habitat.now) and habitat.roster.pad_of(@singer) is not none
  claim @has_heeded_neighbors(old self, at, old habitat)

  if @last_call == habitat.now - call_ticks { @judge_last_call(at, habitat) }

  if @listens_at == habitat.now {
    // With equal strides, two neighbors who dodge each other at once could swap places forever.
    stride = max_shift - habitat.rng.below(max_shift / 2)
    @due += beat.shift_toward(@phase(), @aim(at, habitat)).clamp(-stride, stride)
  }

  if habitat.now < @due { return }
  call = habitat.roster.call(@singer, habitat.now, spot_of(at), @power) else return
  habitat.sound(call)
  @last_call = habitat.now
  @plan_call(habitat.now + period)
}

fn Song.judge_last_call(edit self, at: Vec2, habitat: Habitat) {
  call = habitat.air.first_where(call => call.voice == :male(@singer)) else return
  interference = F32(hearing.interference(call, habitat.recent, call.at))
  @clarity = mix(@clarity, saturate(1 - interference / ruinous_interference), 0.3)
  @annoyance = if @din_at(at, habitat) >= unbearable_din { @annoyance + 1 } else { 0 }
}
