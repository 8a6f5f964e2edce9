// Winding a decoy: when it calls, and what the score says of it.
import shading { vec2 }
import ../pond/helpers as pond_helpers { open_water, swimmers_in_the_open }
import ./helpers { are_alike, first_pond_at, flags, play_to, tap }
import ./score { Deed }
import ./timeline { Timeline }

// D was pressed at tick 3600. Left alone, that decoy calls at 4179, 4299, 4419 and so on.
fn pestered_pond_at(tick: Size) -> Timeline {
  var timeline = first_pond_at(3600)
  timeline.pester_best_singer()
  play_to(edit timeline, tick)
  timeline
}

// Presses the first decoy, and leaves it pressed.
fn hold(edit timeline: Timeline, from: Size, to: Size) {
  play_to(edit timeline, from)
  timeline.press(copy timeline.present.decoys[0].at)
  play_to(edit timeline, to)
}

// Plays on, and returns the ticks of a decoy's calls on the score, from 4200 on.
fn calls_by(edit timeline: Timeline, tick: Size, id: Int = 0) -> List<Size> {
  play_to(edit timeline, tick)
  timeline.score.calls
    .filter(call => call.voice == :decoy(id) and call.start >= 4200)
    .map(call => call.start)
}

test "a wound decoy calls as it's let go, and callers who track it go by its new moment" {
  var timeline = pestered_pond_at(4320), alone = copy timeline
  expect calls_by(edit alone, 4600) == [4299, 4419, 4539]
  hold(edit timeline, 4320, 4358)
  timeline.release()
  play_to(edit timeline, 4359)

  pond = copy timeline.present
  heard = pond.males
    .filter(male => male.role is :calling)
    .flat_map(male => male.song.neighbors(male.body.at, pond.habitat).tracked)
    .filter(call => call.voice == :decoy(0))
  expect not heard.is_empty() and heard.all(call => call.start == 4359)
  expect calls_by(edit timeline, 4600) == [4299, 4359, 4479, 4599]
  expect flags(timeline) == [(30, :dropped(0)), (36, :wound(0))]
}

// There's a second decoy too.
fn after_a_long_hold() -> Timeline {
  var timeline = pestered_pond_at(3840)
  timeline.pester_best_singer()
  hold(edit timeline, 4200, 4400)
  timeline.release()
  timeline
}

test "a held decoy calls as before, and only it and the round where it's let go are changed" {
  var timeline = after_a_long_hold()
  expect calls_by(edit timeline, 4600) == [4299, 4401, 4521]
  expect flags(timeline) == [(30, :dropped(0)), (32, :dropped(1)), (36, :wound(0))]

  others = timeline.score.calls.filter(call => call.voice == :decoy(1)).map(call => call.start)
  expect others.size >= 6 and others.all(start => start % 120 == others[0] % 120)
}

test "a press of 19 ticks takes a decoy out, and one of 20 winds it" {
  (until, calls, deed) = each(
    (4359, List.filled(0, Size(0)), Deed.took_out(0)),
    (4360, List.filled(1, Size(4361)), Deed.wound(0)),
  )
  var timeline = pestered_pond_at(4340)
  hold(edit timeline, 4340, until)
  timeline.release()
  expect calls_by(edit timeline, 4439)[1..] == calls and timeline.score.deeds_in(36) == [deed]
}

test "a hold that turns into a drag winds nothing" {
  var timeline = pestered_pond_at(4300)
  hold(edit timeline, 4300, 4340)
  timeline.move_hand(timeline.present.decoys[0].at + vec2(10, 0))
  play_to(edit timeline, 4380)
  timeline.release()
  expect calls_by(edit timeline, 4500) == [4299, 4419]
  expect flags(timeline) == [(30, :dropped(0)), (36, :dragged_decoy)]
}

test "a hold that ends by a pause, by a look at the past or by a lost touch winds nothing" {
  var timeline = pestered_pond_at(4320)
  hold(edit timeline, 4320, 4360)
  match each("pause", "look", "lose") {
    "pause" => timeline.toggle_pause()
    "look" => for rounds in [-1, 1] { timeline.look_by(rounds) }
    else => timeline.cancel_press()
  }

  timeline.release()
  if timeline.mode is :paused { timeline.toggle_pause() }
  expect calls_by(edit timeline, 4500) == [4299, 4419] and flags(timeline) == [(30, :dropped(0))]
}

test "a hold that ends by a pause leaves the decoy, the pads and the frogs as if it had never been" {
  var timeline = pestered_pond_at(4320), alone = copy timeline
  hold(edit timeline, 4320, 4360)
  timeline.toggle_pause()
  timeline.release()
  timeline.toggle_pause()
  for tick in [4360, 4361, 5400] {
    play_to(edit timeline, tick)
    play_to(edit alone, tick)
    expect are_alike(timeline.present, alone.present)
  }
}

test "a hold whose decoy is cleared away winds nothing, and drops nothing" {
  var timeline = pestered_pond_at(4320)
  hold(edit timeline, 4320, 4360)
  timeline.clear_decoys()
  timeline.release()
  expect calls_by(edit timeline, 4600) == [4299] and timeline.present.decoys.is_empty()
  expect timeline.score.deeds_in(36) == [Deed.took_out(0)]
}

test "however the held decoy goes, the rest of the press earns no flag, and no other press is lost" {
  (held, way, ticks) = (each(0, 1), each("clear", "sixth"), each(5, 30))
  var timeline = first_pond_at(200)
  for _ in 0..5 { timeline.pester_best_singer() }
  timeline.press(copy timeline.present.decoys[held].at)
  play_to(edit timeline, 200 + ticks)
  if way == "clear" { timeline.clear_decoys() } else { timeline.pester_best_singer() }
  before = flags(timeline)
  has_gone = timeline.present.decoys.all(decoy => decoy.id != held)

  if each(true, false) { timeline.move_hand(open_water) }
  play_to(edit timeline, 500)
  timeline.release()
  expect has_gone == (held == 0 or way == "clear") and (flags(timeline) == before) == has_gone
}

test "going back to after a winding keeps it, and going back into the hold undoes it" {
  var timeline = after_a_long_hold()
  play_to(edit timeline, 4800)
  timeline.look_at(37)
  timeline.toggle_pause()
  expect calls_by(edit timeline, 4600) == [4299, 4401, 4521]
  expect timeline.score.deeds_in(36) == [Deed.wound(0)]

  timeline.look_at(36)
  timeline.toggle_pause()
  timeline.release()
  expect calls_by(edit timeline, 4600) == [4299, 4419, 4539]
  expect timeline.score.deeds_in(36).is_empty()
}

test "winding a decoy to the moment that it had earns a flag, and it calls just once" {
  var timeline = pestered_pond_at(4320)
  hold(edit timeline, 4320, 4418)
  timeline.release()
  expect calls_by(edit timeline, 4600) == [4299, 4419, 4539]
  expect timeline.score.deeds_in(36) == [Deed.wound(0)]
}

test "in the past, holding a decoy goes on from there and winds it, even with a frog on it" {
  var timeline = first_pond_at(239)
  var ahead = copy timeline
  ahead.step()
  swimmer = copy swimmers_in_the_open(ahead.present)[0].body.at
  tap(edit timeline, swimmer + vec2(5, 0))
  play_to(edit timeline, 500)
  timeline.look_at(2)
  is_on_frog = each(false, true)
  at = swimmer.mix(timeline.shown().decoys[0].at, if is_on_frog { 0.4 } else { 1 })
  expect (timeline.shown().frog_at(at) is not none) == is_on_frog

  timeline.press(at)
  for _ in 0..30 { timeline.step() }
  timeline.release()
  now = timeline.present.habitat.now
  expect now == (if is_on_frog { 250 } else { 270 })
  expect timeline.present.decoys[0].phase == now - 239
  expect flags(timeline) == [(1, :dropped(0)), (2, :wound(0))]
}
