// A pond with its history. Whatever the viewer does goes through here, so the score misses nothing.
import shading { Vec2 }
import ../pond/habitat { Attention }
import ../pond/hand { Hand }
import ../pond/pond { Pond }
import ./score { Deed, Score }

pub type Timeline { pub readonly present: Pond, pub readonly score: Score }
  claim @score.now == @present.habitat.now

pub fn Timeline.new(take pond: Pond) -> Timeline {
  Timeline { score: Score(pond.habitat.now, pond.habitat.air), present: pond }
}

pub fn Timeline.step(edit self) {
  @present.step()

  // What the hand has just done is part of the round that this tick may end.
  if @present.hand is some(hand) and deed_of(hand) is some(deed) { @score.flag(deed) }
  @score.record(@present.habitat.air)
}

fn deed_of(hand: Hand) -> Deed? {
  match hand.grip {
    :pad(_) if hand.has_strayed => :dragged_pad
    :decoy(_) if hand.has_strayed => :dragged_decoy
    :water if hand.eddy() > 0 => :stirred
    else => none
  }
}

// ## What the viewer can do

pub fn Timeline.set_attention(edit self, attention: Attention) {
  if attention == @present.habitat.attention { return }
  @present.set_attention(attention)
  @score.flag(:tracked(attention))
}

pub fn Timeline.pester_best_singer(edit self) {
  before = @decoy_ids()
  @present.pester_best_singer()
  @flag_decoys(before)
}

pub fn Timeline.clear_decoys(edit self) {
  before = @decoy_ids()
  @present.clear_decoys()
  @flag_decoys(before)
}

pub fn Timeline.press(edit self, at: Vec2) { @present.press(at) }

pub fn Timeline.move_hand(edit self, at: Vec2, is_drag: Bool = false) {
  @present.move_hand(at, is_drag: is_drag)
}

pub fn Timeline.release(edit self) {
  before = @decoy_ids()
  @present.release()
  @flag_decoys(before)
}

pub fn Timeline.cancel_press(edit self) { @present.cancel_press() }

fn Timeline.decoy_ids(self) -> List<Int> { @present.decoys.map(decoy => decoy.id) }

// A decoy that made way for a sixth wasn't taken out by the viewer.
fn Timeline.flag_decoys(edit self, before: [Int]) {
  after = @decoy_ids()
  if after.first_where(id => not before.has(id)) is some(id) {
    @score.flag(:dropped(id))
  } else {
    for id in before.filter(id => not after.has(id)) { @score.flag(:took_out(id)) }
  }
}
