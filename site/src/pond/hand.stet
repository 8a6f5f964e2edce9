// The viewer's hand, from a press until it lets go. It drags a pad or a decoy. If it's held on a
// decoy it winds it, and in open water it stirs up an eddy that draws the pads together.
import shading { Vec2, saturate, smoothstep }
import ../rules/roster { MaleId, PadId }
import ./decoys { Decoy, decoy_radius }
import ./pads { Pad }
import ./shore

// A press is a tap if it's shorter than this, and strays no farther than `tap_slack`.
const tap_ticks = 20
const tap_slack: F32 = 1.5
pub const eddy_reach: F32 = 38

// A hand holds nothing on open water, on a swimmer or on the bank.
pub type Grip = pad(PadId) | decoy(Int) | nothing

// What a press amounts to so far. One that's `resting` is no longer a tap but has no effect, as
// when a pad is held still.
pub type Activity =
  | tapping
  | resting
  | winding(decoy: Int)
  | dragging_pad(PadId)
  | dragging_decoy(Int)
  | stirring

// No two females arrive at the same tick.
pub type Frog = male(MaleId) | female(arrived: Size)

// `frog` is the one that the press began on. `offset` goes from the hand to the middle of what it
// holds.
pub type Hand {
  pub readonly grip: Grip,
  pub readonly at: Vec2,
  pub readonly frog: Frog?,
  pub readonly pressed_at: Vec2,
  offset: Vec2 = Vec2.zero(),
  pub readonly ticks: Size = 0,
  pub readonly has_strayed: Bool = false,
}

pub fn Hand.new(at: Vec2, pads: [Pad], decoys: [Decoy], frog: Frog? = none) -> Hand {
  empty = Hand { grip: :nothing, at, frog, pressed_at: at }
  for decoy in reverse decoys {
    if (decoy.at - at).length() < decoy_radius {
      return Hand { ..empty, grip: :decoy(decoy.id), offset: decoy.at - at }
    }
  }

  for id, pad in pads {
    if (pad.at - at).length() < pad.radius + 0.5 {
      return Hand { ..empty, grip: :pad(id), offset: pad.at - at }
    }
  }

  empty
}

pub fn strays(from: Vec2, to: Vec2) -> Bool { (to - from).length() > tap_slack }

// `is_drag` is for a move that the page has found too far for a tap. The hand can't always tell,
// since a finger's slack is in pixels, and the pond may have shifted under a mouse.
pub fn Hand.move_to(edit self, at: Vec2, is_drag: Bool) {
  @at = at
  if is_drag or strays(@pressed_at, at) { @has_strayed = true }
}

// Time goes by while the pond stands still.
pub fn Hand.wait(edit self) { @ticks += 1 }

pub fn Hand.activity(self) -> Activity {
  match @grip {
    :pad(id) if @has_strayed => :dragging_pad(id)
    :decoy(id) if @has_strayed => :dragging_decoy(id)
    :decoy(id) if @ticks >= tap_ticks => :winding(id)
    :nothing if @eddy() > 0 => :stirring
    _ if @ticks < tap_ticks and not @has_strayed => :tapping
    else => :resting
  }
}

pub fn Hand.is_tap(self) -> Bool { @activity() is :tapping }

// How strong the eddy has grown, from 0.0 to 1.0.
pub fn Hand.eddy(self) -> F32 {
  if @grip is :nothing { saturate(F32(@ticks - tap_ticks) / 30) } else { 0 }
}

// It's dragging something, or stirring. This doesn't ask `activity`, so that a slip there would be
// noticed.
pub spec fn Hand.is_at_work(self) -> Bool {
  if @grip is :nothing { @eddy() > 0 } else { @has_strayed }
}

pub fn Hand.step(edit self, edit pads: [Pad], edit decoys: [Decoy]) {
  // A decoy that's dragged keeps its timing.
  claim every k, decoy in decoys {
    before = old decoys[k]
    decoy.id == before.id and decoy.phase == before.phase and decoy.last_call == before.last_call
  }

  // Only a drag gives a pad a new home.
  claim every k, pad in pads {
    identical(pad.root, old pads[k].root) or (@grip is :pad(id) and id == k and @has_strayed)
  }

  // Nothing but a drag or an eddy moves anything, or keeps it from moving.
  claim @is_at_work() or (identical(pads, old pads) and identical(decoys, old decoys))

  @ticks += 1
  match @activity() {
    :dragging_pad(id) => @replant(edit pads[id])
    :dragging_decoy(id) => for edit decoy in decoys {
      if decoy.id == id { decoy.at = @pull(decoy.at, decoy_radius) }
    }
    :stirring => for edit pad in pads { @swirl(edit pad) }
    :tapping | :resting | :winding(_) => {}
  }
}

fn Hand.pull(self, held: Vec2, radius: F32) -> Vec2 {
  held.mix(shore.keep_afloat(@at + @offset, radius), 0.25)
}

// A pad that's dragged stays where it's put.
fn Hand.replant(self, edit pad: Pad) {
  pad.at = @pull(pad.at, pad.radius)
  pad.root = pad.at
}

// The eddy leaves the roots alone, so the pads drift home afterward.
fn Hand.swirl(self, edit pad: Pad) {
  inward = @at - pad.at
  force = @eddy() * smoothstep(eddy_reach, eddy_reach * 0.55, inward.length())
  way = inward.normalize_or_zero()
  pad.at += (way + way.perpendicular() * 0.45) * (force * saturate(inward.length() / 8) * 0.12)
  pad.angle -= force * 0.006
}
