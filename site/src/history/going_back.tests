// Looking at the past, pressing there, and going on from it.
import shading { vec2 }
import ../pond/helpers as pond_helpers {
  open_water, steady_caller_in, steady_pad, swimmers_in_the_open,
}
import ../pond/pads
import ./helpers { are_alike, counts, first_pond_at, flags, play_to, tap }
import ./score { Score }

fn faint_counts(score: Score, round: Size) -> (Int, Int)? {
  share = try score.abandoned.first_where(share => share.round == round)
  (share.frog_calls, share.with_room)
}

test "five decoys can be tried, compared and taken back" {
  var timeline = first_pond_at(4320)
  untouched = copy timeline.present
  timeline.look_at(30)
  for _ in 0..5 { timeline.pester_best_singer() }
  expect timeline.mode is :paused and timeline.present.habitat.now == 3600
  timeline.toggle_pause()
  play_to(edit timeline, 4000)
  expect flags(timeline).map(flag => flag.0) == [30; 5]
  expect timeline.score.calls_in(31).count(call => call.voice is :decoy(_)) == 5
  expect counts(timeline.score, 31) == (18, 8) and faint_counts(timeline.score, 31) == (20, 14)
  expect timeline.score.abandoned.map(share => share.round) == [30, 31, 32, 33, 34]

  timeline.look_at(29)
  timeline.toggle_pause()
  play_to(edit timeline, 4320)
  expect are_alike(timeline.present, untouched) and flags(timeline).is_empty()
  expect counts(timeline.score, 31) == (20, 14) and faint_counts(timeline.score, 31) == (18, 8)
  expect timeline.score.abandoned.map(share => share.round) == [29, 30, 31, 32]
}

test "after a look at the past, the night goes on as one that never looked back" {
  var timeline = first_pond_at(600)
  tap(edit timeline, open_water)
  timeline.press(copy timeline.present.habitat.pads[steady_pad].at)
  timeline.move_hand(vec2(-12, 21))
  play_to(edit timeline, 800)
  timeline.release()
  play_to(edit timeline, 3170)
  var unbroken = copy timeline

  timeline.toggle_pause()
  for _ in 0..10 { timeline.look_by(-1) }
  expect timeline.shown().habitat.now == 2040
  timeline.move_hand(open_water)
  expect not timeline.step()
  for _ in 0..11 { timeline.look_by(1) }
  expect timeline.mode is :paused and are_alike(timeline.shown(), unbroken.present)

  timeline.toggle_pause()
  play_to(edit timeline, 4000)
  play_to(edit unbroken, 4000)
  expect are_alike(timeline.present, unbroken.present) and timeline.score == unbroken.score
}

test "a round comes back with its decoy, its neighbors tracked, its reserves and its figures" {
  var timeline = first_pond_at(1320)
  tap(edit timeline, open_water)
  play_to(edit timeline, 1560)
  then = copy timeline.present
  play_to(edit timeline, 1920)
  timeline.clear_decoys()
  timeline.set_attention(4)
  play_to(edit timeline, 2520)
  timeline.look_at(13)
  expect are_alike(timeline.shown(), then) and then.decoys.size == 1 and then.habitat.attention == 2
}

test "an eddy that was under way is canceled, drops nothing, and the pads drift home" {
  var timeline = first_pond_at(200)
  timeline.press(open_water)
  play_to(edit timeline, 500)
  timeline.release()
  timeline.look_at(3)
  expect timeline.shown().hand?.eddy() == 1
  expect timeline.shown().habitat.pads.any(pad => (pad.at - pad.root).length() > 6)

  timeline.toggle_pause()
  expect timeline.present.hand is none
  timeline.release()
  play_to(edit timeline, 7000)
  expect timeline.present.decoys.is_empty() and flags(timeline) == [(1, :stirred), (2, :stirred)]
  expect timeline.present.habitat.pads.all(pad => (pad.at - pad.root).length() < 2)
}

test "a tap that was under way as the round began drops nothing either" {
  var timeline = first_pond_at(235)
  timeline.press(open_water)
  play_to(edit timeline, 245)
  timeline.release()
  expect timeline.present.decoys.size == 1
  timeline.look_at(2)
  timeline.release()
  timeline.set_attention(1)
  timeline.release()
  expect timeline.present.decoys.is_empty()
}

test "a call has its room again once the call that crowded it is abandoned" {
  var timeline = first_pond_at(120), restored = 0
  for round in 2..12 {
    play_to(edit timeline, round * 120)
    at_first = timeline.score.share(round - 1)
    play_to(edit timeline, round * 120 + 20)
    restored += at_first.with_room - timeline.score.share(round - 1).with_room
    timeline.look_at(round)
    timeline.toggle_pause()
    expect timeline.score.share(round - 1) == at_first
  }

  expect restored > 0
}

test "in the past, what would change nothing there doesn't leave it" {
  var timeline = first_pond_at(400)
  timeline.pester_best_singer()
  timeline.set_attention(4)
  timeline.look_at(2)
  before = copy timeline
  timeline.clear_decoys()
  timeline.set_attention(2)
  expect timeline.chosen() == 2 and timeline.score == before.score
  expect are_alike(timeline.present, before.present)
  timeline.set_attention(4)
  expect timeline.present.habitat.now == 240 and flags(timeline) == [(2, :tracked(4))]
}

test "after ten minutes there are sixty rounds, and those that dropped off never return" {
  set_time_limit(4m)
  var timeline = first_pond_at(130)
  timeline.set_attention(3)
  play_to(edit timeline, 36_150)
  expect (timeline.score.oldest, timeline.score.latest()) == (242, 301)
  for _ in 0..70 { timeline.look_by(-1) }
  expect timeline.chosen() == 242 and flags(timeline).is_empty()

  timeline.look_at(281)
  timeline.toggle_pause()
  play_to(edit timeline, 282 * 120)
  timeline.look_at(0)
  expect timeline.chosen() == 242 and timeline.score.latest() == 282

  // The faint line drops off with its rounds.
  timeline.look_at(283)
  timeline.toggle_pause()
  play_to(edit timeline, 358 * 120)
  expect timeline.score.abandoned.map(share => share.round) == [299, 300]
}

test "in the past, a tap on a caller only looks, and dragging his pad goes on from there" {
  var timeline = first_pond_at(700)
  timeline.look_at(3)
  at = steady_caller_in(timeline.shown()).body.at
  timeline.press(at)
  timeline.move_hand(at + 1)
  for _ in 0..19 { timeline.step() }
  timeline.release()
  timeline.move_hand(open_water)
  for _ in 0..60 { timeline.step() }
  expect timeline.chosen() == 3 and are_alike(timeline.present, first_pond_at(700).present)

  var direct = first_pond_at(360)
  timeline.press(at)
  direct.press(at)
  timeline.move_hand(open_water)
  direct.move_hand(open_water)
  play_to(edit timeline, 420)
  play_to(edit direct, 420)
  expect are_alike(timeline.present, direct.present) and flags(timeline) == [(3, :dragged_pad)]
}

test "in the past, holding a swimmer stirs an eddy, as soon as it would in the present" {
  var timeline = first_pond_at(700)
  timeline.look_at(4)
  timeline.press(copy swimmers_in_the_open(timeline.shown())[0].body.at)
  for _ in 0..20 { timeline.step() }
  expect timeline.mode is :playing and timeline.present.habitat.now == 480
  expect timeline.hand()?.is_tap() == false
  timeline.step()
  expect flags(timeline) == [(4, :stirred)]
}

test "choosing another round ends a press on a frog in the past" {
  var timeline = first_pond_at(700)
  timeline.look_at(3)
  timeline.press(steady_caller_in(timeline.shown()).body.at)
  timeline.look_by(-1)
  timeline.move_hand(open_water)
  for _ in 0..60 { timeline.step() }
  expect timeline.chosen() == 2
}

test "in the past, a press leaves it just if a tap would drop a decoy, or it's on a pad or a decoy" (
  x: i8,
  y: i8,
  moves: List<(i8, i8, u8)>,
) {
  var timeline = first_pond_at(239)
  tap(edit timeline, vec2(69, 12))
  play_to(edit timeline, 400)
  timeline.look_at(2)
  (before, pond, at) = (copy timeline, copy timeline.shown(), vec2(F32(x) * 0.7, F32(y) * 0.45))
  if pond.frog_at(at) is not none { return }

  var tapped = copy pond
  tapped.press(at)
  tapped.release()
  timeline.press(at)
  if tapped.decoys != pond.decoys or pads.room_at(at, pond.habitat.pads) < 0.5 {
    expect timeline.mode is :playing
    return
  }

  for (across, down, ticks) in moves {
    timeline.move_hand(vec2(F32(across), F32(down)) / 2)
    for _ in 0..Int(ticks) { timeline.step() }
  }

  timeline.release()
  expect timeline.chosen() == 2 and timeline.score == before.score
  expect are_alike(timeline.present, before.present)
}
