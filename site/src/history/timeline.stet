// A pond with its history. Whatever the viewer does goes through here, so the score misses nothing.
import shading { Vec2 }
import ../pond/habitat { Attention }
import ../pond/hand { Hand }
import ../pond/pond { Pond }
import ../rules/beat { call_ticks, period }
import ./score { Deed, Score, most_rounds }

// Time stands still in the past too.
pub type Mode = playing | paused | past(round: Size)

// `openings` has the whole pond as each of the score's rounds began, from the oldest on. Looking at
// one leaves `present` alone.
pub type Timeline {
  pub readonly present: Pond,
  pub readonly score: Score,
  pub readonly mode: Mode = :playing,
  openings: List<Pond>,
}
  // The score ends at the present, so it has no call from a night that was abandoned.
  claim @score.now == @present.habitat.now

  // Each of its rounds can be gone back to, and no other.
  claim @openings.size == @score.latest() - @score.oldest + 1
  claim every k, pond in @openings { pond.habitat.now == (@score.oldest + k) * 120 }
  claim if @mode is :past(round) { @score.oldest <= round <= @score.latest() }

  // Nothing alters how a round began, for as long as it's on the score.
  claim every method { @keeps_openings_of(old self) }

spec fn Timeline.keeps_openings_of(self, before: Timeline) -> Bool {
  dropped = @score.oldest - before.score.oldest
  dropped >= 0 and every k in 0..min(@openings.size, before.openings.size - dropped) {
    identical(@openings[k], before.openings[k + dropped])
  }
}

pub fn Timeline.new(take pond: Pond) -> Timeline {
  require pond.habitat.now % period == 0

  Timeline { score: Score(pond.habitat.now, pond.habitat.air), openings: [pond], present: pond }
}

pub fn Timeline.chosen(self) -> Size? {
  if @mode is :past(round) { round } else { none }
}

pub fn Timeline.shown(self) -> read Pond {
  if @mode is :past(round) { @openings[round - @score.oldest] } else { @present }
}

// ## Time passing

// Returns whether the pond moved on.
pub fn Timeline.step(edit self) -> ignorable Bool {
  spec now = old @present.habitat.now + 1
  claim result == (old @mode is :playing)
  claim if result and now % 120 == 0 { identical(@openings[@openings.size - 1], @present) }

  // The score gains just the calls that begin at this tick, and loses none of its rounds'.
  claim if result {
    @score.calls
      == (old @score.calls).filter(call => call.start > @score.oldest * period - call_ticks)
        + @present.habitat.air.filter(call => call.start == now)
  }

  if @mode is not :playing { return false }
  @present.step()

  // What the hand has just done is part of the round that this tick may end.
  if @present.hand is some(hand) and deed_of(hand) is some(deed) { @score.flag(deed) }
  @score.record(@present.habitat.air)
  if @score.now % period == 0 {
    if @openings.size == most_rounds { _ = @openings.remove(0) }
    @openings.push(@present)
  }

  true
}

fn deed_of(hand: Hand) -> Deed? {
  match hand.grip {
    :pad(_) if hand.has_strayed => :dragged_pad
    :decoy(_) if hand.has_strayed => :dragged_decoy
    :water if hand.eddy() > 0 => :stirred
    else => none
  }
}

// ## Pausing, and going back

// A press is timed by the pond's ticks, so one that lasted through a pause would pass for a tap.
pub fn Timeline.toggle_pause(edit self) {
  @cancel_press()
  @resume_here()
  @mode = if @mode is :playing { :paused } else { :playing }
}

// It stops at the oldest round. Beyond the latest is the tick that the viewer left.
pub fn Timeline.look_at(edit self, round: Int) {
  claim if round <= @score.latest() { @shown().habitat.now == max(round, @score.oldest) * 120 }
  claim if round > @score.latest() { identical(@shown(), @present) }
  claim (@mode is :playing) == (old @mode is :playing and round > @score.latest())

  // Looking never changes the night, except that it ends a press, as any pause does.
  claim identical(@score, old @score)
  claim identical(@present, old @present) or identical(@present, (old @present).let_go())

  if round > @score.latest() and @mode is not :past(_) { return }
  @cancel_press()
  @mode = if round > @score.latest() { :paused } else { :past(max(round, @score.oldest)) }
}

// The present counts as one beyond the latest round.
pub fn Timeline.look_by(edit self, rounds: Int) {
  @look_at((@chosen() else (@score.latest() + 1)) + rounds)
}

// Makes what's shown the present, if it isn't already.
fn Timeline.resume_here(edit self) {
  claim if old @mode is :past(_) {
    identical(@present, (old self).shown().let_go())
      and @score.calls == (old @score.calls).filter(call => call.start <= @present.habitat.now)
  } else {
    identical(self, old self)
  }

  round = @chosen() else return
  @present = @openings[round - @score.oldest]
  @present.cancel_press()
  @openings.truncate(round - @score.oldest + 1)
  @score.rewind(round)
  @mode = :paused
}

// ## Changing the pond

pub fn Timeline.set_attention(edit self, attention: Attention) {
  if attention == @shown().habitat.attention { return }
  @resume_here()
  @present.set_attention(attention)
  @score.flag(:tracked(attention))
}

pub fn Timeline.pester_best_singer(edit self) {
  @resume_here()
  before = @decoy_ids()
  @present.pester_best_singer()
  @flag_decoys(before)
}

pub fn Timeline.clear_decoys(edit self) {
  if @shown().decoys.is_empty() { return }
  @resume_here()
  before = @decoy_ids()
  @present.clear_decoys()
  @flag_decoys(before)
}

// Nothing can be dragged while time stands still, so a press ends a pause.
pub fn Timeline.press(edit self, at: Vec2) {
  @resume_here()
  @mode = :playing
  @present.press(at)
}

pub fn Timeline.move_hand(edit self, at: Vec2, is_drag: Bool = false) {
  @present.move_hand(at, is_drag: is_drag)
}

pub fn Timeline.release(edit self) {
  before = @decoy_ids()
  @present.release()
  @flag_decoys(before)
}

pub fn Timeline.cancel_press(edit self) { @present.cancel_press() }

fn Timeline.decoy_ids(self) -> List<Int> { @present.decoys.map(decoy => decoy.id) }

// A decoy that made way for a sixth wasn't taken out by the viewer.
fn Timeline.flag_decoys(edit self, before: [Int]) {
  after = @decoy_ids()
  if after.first_where(id => not before.has(id)) is some(id) {
    @score.flag(:dropped(id))
  } else {
    for id in before.filter(id => not after.has(id)) { @score.flag(:took_out(id)) }
  }
}
