// What the viewer is pointing at, and what shows that in the picture.
import shading { Vec2 }
import ../draw/lights
import ../draw/streak { Streak }
import ../pond/hand { Frog, Hand }
import ./stage
import ./subject { Subject }

// The place in the pond that the mouse, a finger or the keys' marker was last on.
pub var pointer: Vec2? = none
var shows_marker = false

// A finger can't follow a swimmer, so the frog that it taps stands in for what it points at.
var followed: Frog? = none

// A round of the past may have begun during a hold, but nobody is holding it now.
live is_winding = stage.chosen is none and stage.pond.winding() is not none

pub live pointed_at: Subject? = match (@followed, @pointer) {
  _ if @is_winding => :winding
  (some(frog), _) => Subject.of(frog, stage.pond)
  (none, some(at)) => Subject.at(at, stage.pond)
  (none, none) => none
}

pub live listening = @pointed_at?.listening(stage.pond)

pub live can_grab =
  @pointer is some(at) and Hand(at, stage.pond.habitat.pads, stage.pond.decoys).grip is not :nothing

pub fn point_at(at: Vec2, is_marker: Bool = false) {
  (@pointer, @shows_marker, @followed) = (at, is_marker, none)
}

// The mouse leaving the pond takes nothing from the marker.
pub fn forget_mouse() {
  if not @shows_marker { @pointer = none }
}

pub fn forget_marker() {
  if @shows_marker { (@pointer, @shows_marker) = (none, false) }
}

// None stops following.
pub fn follow(frog: Frog?) { @followed = frog }

// A female who has left isn't followed again in the past. Nor is one who hasn't come yet, once the
// night goes on from there, since another may arrive at her tick.
pub fn forget_absent_frog() {
  if @followed is not none and stage.chosen is none and @pointed_at is none {
    (@followed, @pointer) = (none, none)
  }
}

// What shows where the viewer is pointing.
pub fn overlay() -> List<Streak> {
  now = stage.pond.habitat.now
  var streaks = @listening.map(caller => lights.attention(caller.at, caller.tracked, now)) else []
  if @shows_marker and @pointer is some(at) { streaks.append(lights.marker(at)) }
  if @followed is not none and @pointed_at?.frog_place() is some(at) {
    streaks.push(lights.ring(at))
  }

  streaks
}
