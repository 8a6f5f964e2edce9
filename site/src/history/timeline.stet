// A pond with its history. Whatever the viewer does goes through here, so the score misses nothing.
import shading { Vec2 }
import ../pond/habitat { Attention }
import ../pond/hand { Activity, Hand }
import ../pond/pond { Pond }
import ../pond/shore
import ../rules/beat { call_ticks, period }
import ./score { Deed, Score, most_rounds }

// Time stands still in the past too.
pub type Mode = playing | paused | past(round: Size)

// `openings` has the whole pond as each of the score's rounds began, from the oldest on. Looking at
// one leaves `present` alone. `pending_tap` is a press on a frog in the past, by any device, for as
// long as it may yet be a tap.
pub type Timeline {
  pub readonly present: Pond,
  pub readonly score: Score,
  pub readonly mode: Mode = :playing,
  openings: List<Pond>,
  pending_tap: Hand? = none,
}
  // The score ends at the present, so it has no call from a night that was abandoned.
  claim @score.now == @present.habitat.now

  // Each of its rounds can be gone back to, and no other.
  claim @openings.size == @score.latest() - @score.oldest + 1
  claim every k, pond in @openings { pond.habitat.now == (@score.oldest + k) * 120 }
  claim if @mode is :past(round) { @score.oldest <= round <= @score.latest() }

  // Nothing alters how a round began, for as long as it's on the score.
  claim every method { @keeps_openings_of(old self) }

  // Whatever the viewer does without leaving the past, the night is as it was left.
  claim every method except [cancel_press, look_at, look_by, flag_decoys] {
    if @mode is :past(_) { @has_only_looked(old self) }
  }

  // No press outlasts a pause or a look at the past, so letting go afterward winds nothing.
  claim @mode is :playing or @present.hand is none

  // A pending tap is in the past, and can take hold of the round that's shown.
  claim if @pending_tap is some(hand) { @mode is :past(_) and @shown().has_grip_of(hand) }

  // A press stays on the frog that it began on, even as it leaves the past.
  claim every method except [press, take_hold] {
    @hand() is none or @hand()?.frog == (old self).hand()?.frog
  }

  // Only letting go changes a decoy's moment. Choosing a round shows the one that it had then.
  claim every method except [release, look_at, look_by] {
    @shown().keeps_moments_of((old self).shown())
  }

  // Nothing that the viewer does adds a call to the score, or takes one but those it abandons.
  claim every method except [step] {
    @score.calls == (old @score.calls).filter(call => call.start <= @present.habitat.now)
  }

spec fn Timeline.keeps_openings_of(self, before: Timeline) -> Bool {
  dropped = @score.oldest - before.score.oldest
  dropped >= 0 and every k in 0..min(@openings.size, before.openings.size - dropped) {
    identical(@openings[k], before.openings[k + dropped])
  }
}

// The same round of the same night is shown.
spec fn Timeline.has_only_looked(self, before: Timeline) -> Bool {
  identical(self, Timeline { ..before, pending_tap: @pending_tap })
}

pub fn Timeline.new(take pond: Pond) -> Timeline {
  require pond.habitat.now % period == 0
  claim identical(result.present, pond) and identical(result.openings[0], pond)

  Timeline { score: Score(pond.habitat.now, pond.habitat.air), openings: [pond], present: pond }
}

pub fn Timeline.chosen(self) -> Size? {
  if @mode is :past(round) { round } else { none }
}

pub fn Timeline.shown(self) -> read Pond {
  if @mode is :past(round) { @openings[round - @score.oldest] } else { @present }
}

// ## Time passing

// Returns whether the pond moved on.
pub fn Timeline.step(edit self) -> ignorable Bool {
  spec now = old @present.habitat.now + 1
  claim result == (old @mode is :playing)
  claim if @mode is not :playing { @has_only_looked(old self) }
  claim if old @pending_tap is none { @mode == old @mode }
  claim if result and now % 120 == 0 { identical(@openings[@openings.size - 1], @present) }

  // The score gains just the calls that begin at this tick, and loses none of its rounds'.
  claim if result {
    @score.calls
      == (old @score.calls).filter(call => call.start > @score.oldest * period - call_ticks)
        + @present.habitat.air.filter(call => call.start == now)
  }

  // A hand that moves anything flags the round that it does so in.
  claim if result and @present.hand is some(hand) and hand.is_at_work() {
    @score.flags.any(flag => flag.round == (now - 1) / 120)
  }

  if @mode is not :playing {
    if edit @pending_tap is some(hand) { hand.wait() }
    @take_hold_unless_tap()
    return false
  }

  @present.step()

  // What the hand has just done is part of the round that this tick may end.
  if @present.hand is some(hand) and deed_of(hand.activity()) is some(deed) { @score.flag(deed) }
  @score.record(@present.habitat.air)
  if @score.now % period == 0 {
    if @openings.size == most_rounds { _ = @openings.remove(0) }
    @openings.push(@present)
  }

  true
}

// A tap or a winding earns its flag as it's let go.
table deed_of(activity: Activity) -> Deed? {
  :dragging_pad(_)                    => :dragged_pad
  :dragging_decoy(_)                  => :dragged_decoy
  :stirring                           => :stirred
  :tapping or :resting or :winding(_) => none
}

// ## Pausing, and going back

// A press is timed by the pond's ticks, so one that lasted through a pause would pass for a tap.
pub fn Timeline.toggle_pause(edit self) {
  claim identical(@present, (old self).shown().without_press())

  @cancel_press()
  @resume_here()
  @mode = if @mode is :playing { :paused } else { :playing }
}

// It stops at the oldest round. Beyond the latest is the tick that the viewer left.
pub fn Timeline.look_at(edit self, round: Int) {
  claim if round <= @score.latest() { @shown().habitat.now == max(round, @score.oldest) * 120 }
  claim if round > @score.latest() { identical(@shown(), @present) }
  claim (@mode is :playing) == (old @mode is :playing and round > @score.latest())

  // Looking never changes the night, except that it ends a press, as any pause does.
  claim identical(@score, old @score)
  claim identical(@present, old @present) or identical(@present, (old @present).without_press())

  if round > @score.latest() and @mode is not :past(_) { return }
  @cancel_press()
  @mode = if round > @score.latest() { :paused } else { :past(max(round, @score.oldest)) }
}

// The present counts as one beyond the latest round.
pub fn Timeline.look_by(edit self, rounds: Int) {
  @look_at((@chosen() else (@score.latest() + 1)) + rounds)
}

// Makes what's shown the present, if it isn't already.
fn Timeline.resume_here(edit self) {
  claim if old @mode is :past(_) {
    identical(@present, (old self).shown().without_press())
      and @score.calls == (old @score.calls).filter(call => call.start <= @present.habitat.now)
  } else {
    identical(self, old self)
  }

  round = @chosen() else return
  @present = @openings[round - @score.oldest]
  @present.cancel_press()
  @openings.truncate(round - @score.oldest + 1)
  @score.rewind(round)
  (@mode, @pending_tap) = (:paused, none)
}

// ## Changing the pond

pub fn Timeline.set_attention(edit self, attention: Attention) {
  if attention == @shown().habitat.attention { return }
  @resume_here()
  @present.set_attention(attention)
  @score.flag(:tracked(attention))
}

pub fn Timeline.pester_best_singer(edit self) {
  @resume_here()
  before = @decoy_ids()
  @present.pester_best_singer()
  @flag_decoys(before)
}

pub fn Timeline.clear_decoys(edit self) {
  if @shown().decoys.is_empty() { return }
  @resume_here()
  before = @decoy_ids()
  @present.clear_decoys()
  @flag_decoys(before)
}

fn Timeline.decoy_ids(self) -> List<Int> { @present.decoys.map(decoy => decoy.id) }

// A decoy that made way for a sixth wasn't taken out by the viewer.
fn Timeline.flag_decoys(edit self, before: [Int]) {
  after = @decoy_ids()
  if after.first_where(id => not before.has(id)) is some(id) {
    @score.flag(:dropped(id))
  } else {
    for id in before.filter(id => not after.has(id)) { @score.flag(:took_out(id)) }
  }
}

// ## The hand

// The press that's under way, in the past or the present.
pub fn Timeline.hand(self) -> Hand? {
  if @mode is :past(_) { @pending_tap } else { @present.hand }
}

// No tap could drop a decoy there, and there's nothing to describe or take hold of.
spec fn is_bare_bank(at: Vec2, pond: Pond) -> Bool {
  not (shore.depth(at) > 0) and pond.frog_at(at) is none and pond.hand_at(at).grip is :nothing
}

// In the past, a press on the bank was most likely meant for a panel.
pub fn Timeline.ignores_press(self, at: Vec2) -> Bool {
  hand = @shown().hand_at(at)
  @mode is :past(_) and not shore.is_water(at) and hand.grip is :nothing and hand.frog is none
}

pub fn Timeline.press(edit self, at: Vec2) {
  spec is_look = old @mode is :past(_) and (old self).shown().frog_at(at) is not none
  spec is_miss = old @mode is :past(_) and is_bare_bank(at, (old self).shown())
  claim if is_look { @has_only_looked(old self) }
  claim if is_miss { identical(self, old self) }
  claim is_look or is_miss or @mode is :playing
  claim is_miss or (@hand() is some(hand) and hand.frog == (old self).shown().frog_at(at))

  if @ignores_press(at) { return }
  hand = @shown().hand_at(at)
  if @mode is :past(_) and hand.frog is not none { @pending_tap = hand } else { @take_hold(hand) }
}

pub fn Timeline.move_hand(edit self, at: Vec2, is_drag: Bool = false) {
  claim if old @pending_tap is none { @mode == old @mode }

  if @mode is :past(_) {
    if edit @pending_tap is some(hand) { hand.move_to(at, is_drag) }
    @take_hold_unless_tap()
  } else {
    @present.move_hand(at, is_drag: is_drag)
  }
}

pub fn Timeline.release(edit self) {
  claim if old @mode is :past(_) { @has_only_looked(old self) }
  claim if old @present.hand is none { identical(@present, old @present) }

  @pending_tap = none
  if @mode is :past(_) { return }
  if @present.winding()?.id is some(id) { @score.flag(:wound(id)) }
  before = @decoy_ids()
  @present.release()
  @flag_decoys(before)
}

pub fn Timeline.cancel_press(edit self) {
  @pending_tap = none
  @present.cancel_press()
}

// A press in the past that can no longer be a tap becomes a drag or a hold.
fn Timeline.take_hold_unless_tap(edit self) {
  hand = copy @pending_tap else return
  if not hand.is_tap() { @take_hold(hand) }
}

// Nothing can be dragged while time stands still, so a press ends a pause.
fn Timeline.take_hold(edit self, hand: Hand) {
  proved require @shown().has_grip_of(hand)

  @resume_here()
  @mode = :playing
  @present.take_hold(hand)
}
