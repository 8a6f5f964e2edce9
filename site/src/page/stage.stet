// The night that's on show. Only this file can change it, so each change has a function here.
import shading { Vec2 }
import ../history/timeline { Timeline }
import ../pond/habitat { Attention }
import ../pond/pond { Pond }

var seed = 1
pub var timeline = Timeline(Pond(@seed))
pub live pond = @timeline.shown()
pub live is_paused = @timeline.mode is not :playing
pub live chosen = @timeline.chosen()

// Returns whether the pond moved on.
pub fn step() -> Bool { @timeline.step() }

// ## The controls

pub fn set_attention(count: Attention) { @timeline.set_attention(count) }

pub fn pester_best_singer() { @timeline.pester_best_singer() }

pub fn clear_decoys() { @timeline.clear_decoys() }

pub fn toggle_pause() { @timeline.toggle_pause() }

pub fn look_at(round: Int) { @timeline.look_at(round) }

pub fn look_by(rounds: Int) { @timeline.look_by(rounds) }

// The present counts as one beyond the latest round.
pub fn return_to_present() { look_at(@timeline.score.latest() + 1) }

pub fn go_to_another_pond() {
  @seed += 1
  var next = Pond(@seed)
  next.set_attention(@pond.habitat.attention)
  was_paused = @is_paused
  @timeline = Timeline(next)
  if was_paused { @timeline.toggle_pause() }
}

// ## The hand

pub fn press(at: Vec2) { @timeline.press(at) }

pub fn move_hand(at: Vec2, is_drag: Bool) { @timeline.move_hand(at, is_drag: is_drag) }

pub fn release() { @timeline.release() }

pub fn cancel_press() { @timeline.cancel_press() }
