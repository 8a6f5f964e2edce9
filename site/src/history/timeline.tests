import shading { vec2 }
import ../pond/helpers as pond_helpers {
  open_water, steady_caller_in, steady_pad, swimmers_in_the_open,
}
import ../pond/pads
import ../rules/roster { MaleId, PadId }
import ./helpers { are_alike }

fn play_to(edit timeline: Timeline, tick: Size) {
  for _ in timeline.present.habitat.now..tick { timeline.step() }
}

fn first_pond_at(tick: Size) -> Timeline {
  var timeline = Timeline(Pond(1))
  play_to(edit timeline, tick)
  timeline
}

fn tap(edit timeline: Timeline, at: Vec2) {
  timeline.press(at)
  timeline.release()
}

// The frog calls of the round from this tick, and those that had room.
fn counts(timeline: Timeline, tick: Size) -> (Int, Int) {
  share = timeline.score.share(tick / 120)
  (share.frog_calls, share.with_room)
}

fn flags(timeline: Timeline) -> List<(Int, Deed)> {
  timeline.score.flags.map(flag => (flag.round, flag.deed))
}

test "the first pond, left alone, has more calls with room once its teams have formed" {
  timeline = first_pond_at(4320)
  expect counts(timeline, 240) == (23, 10)
  expect counts(timeline, 2400) == (22, 16)
  expect counts(timeline, 3720) == (20, 14)
  expect Set.of(timeline.score.calls_in(20).map(call => call.start)).size == 5
  expect flags(timeline).is_empty() and timeline.score.oldest == 1
}

test "each thing that the viewer does flags its round, and a long one flags each that it acts in" {
  var timeline = first_pond_at(239)
  tap(edit timeline, open_water)
  play_to(edit timeline, 240)
  timeline.press(open_water)
  timeline.move_hand(vec2(-12, 21))
  play_to(edit timeline, 360)
  timeline.release()
  timeline.clear_decoys()
  timeline.press(open_water)
  play_to(edit timeline, 500)
  timeline.release()
  play_to(edit timeline, 720)
  timeline.press(copy timeline.present.habitat.pads[steady_pad].at)
  timeline.move_hand(open_water)
  play_to(edit timeline, 730)
  timeline.set_attention(4)
  expect flags(timeline) == [
    (1, :dropped(0)),
    (2, :dragged_decoy),
    (3, :took_out(0)),
    (3, :stirred),
    (4, :stirred),
    (6, :dragged_pad),
    (6, :tracked(4)),
  ]
}

test "what changes nothing earns no flag" {
  var timeline = first_pond_at(120)
  timeline.clear_decoys()
  timeline.set_attention(2)
  tap(edit timeline, vec2(-78, -48))
  timeline.press(copy timeline.present.habitat.pads[steady_pad].at)
  play_to(edit timeline, 200)
  timeline.release()
  timeline.press(open_water)
  play_to(edit timeline, 210)
  timeline.cancel_press()
  expect flags(timeline).is_empty()
}

test "a tap takes a decoy out, but a sixth decoy only counts as dropped" {
  var timeline = first_pond_at(120)
  for _ in 0..6 { timeline.pester_best_singer() }
  tap(edit timeline, copy timeline.present.decoys[4].at)
  expect timeline.score.deeds_in(1)
    == List.filled_by(6, id => Deed.dropped(id)) + [Deed.took_out(5)]
}

test "a press on a caller that's short, long or trembling leaves the night alone" {
  (ticks, stray) = each((6, 0), (100, 0), (6, 1))
  var timeline = first_pond_at(3600), alone = copy timeline
  caller = vec2(5.3, -36.8)
  timeline.press(caller)
  expect timeline.hand()?.grip is some(:pad(_)) and timeline.hand()?.frog is not none
  timeline.move_hand(caller + vec2(F32(stray), 0))
  play_to(edit timeline, 3600 + ticks)
  timeline.release()
  play_to(edit timeline, 7300)
  play_to(edit alone, 7300)
  expect counts(timeline, 6840) == (18, 16) and flags(timeline).is_empty()
  expect are_alike(timeline.present, alone.present) and timeline.score == alone.score
}

type Target = pad(PadId) | frog(MaleId) | decoy | place(x: i8, y: i8)
type Ending = release | lost_touch | pause | look | go_back

fn place_of(target: Target, pond: Pond) -> Vec2 {
  match target {
    :pad(id) => pond.habitat.pads[id].at
    :frog(id) => pond.males[id].body.at
    :decoy => pond.decoys[0].at
    :place(x, y) => vec2(F32(x), F32(y)) * 0.6
  }
}

// The press begins just before a round does, so going back lands in the middle of it.
test "whatever is pressed, and however that ends, a night without a flag is as if left alone" (
  target: Target,
  stray: i8,
  ticks: u8,
  ending: Ending,
) {
  var timeline = first_pond_at(130)
  tap(edit timeline, open_water)
  play_to(edit timeline, 350)
  var alone = copy timeline

  at = place_of(target, timeline.present)
  timeline.press(at)
  timeline.move_hand(at + vec2(F32(stray) / 60, 0))
  play_to(edit timeline, 350 + Int(ticks))
  match ending {
    :release => timeline.release()
    :lost_touch => timeline.cancel_press()
    :pause => timeline.toggle_pause()
    :look => for rounds in [-1, 1] { timeline.look_by(rounds) }
    :go_back => timeline.look_by(-1)
  }

  if timeline.mode is not :playing { timeline.toggle_pause() }
  play_to(edit timeline, 620)
  play_to(edit alone, 620)
  expect flags(timeline) != flags(alone) or are_alike(timeline.present, alone.present)
}

// ## Going back

fn faint_counts(timeline: Timeline, tick: Size) -> (Int, Int)? {
  share = try timeline.score.abandoned.first_where(share => share.round == tick / 120)
  (share.frog_calls, share.with_room)
}

test "five decoys can be tried, compared and taken back" {
  var timeline = first_pond_at(4320)
  untouched = copy timeline.present
  timeline.look_at(30)
  for _ in 0..5 { timeline.pester_best_singer() }
  expect timeline.mode is :paused and timeline.present.habitat.now == 3600
  timeline.toggle_pause()
  play_to(edit timeline, 4000)
  expect flags(timeline).map(flag => flag.0) == [30; 5]
  expect timeline.score.calls_in(31).count(call => call.voice is :decoy(_)) == 5
  expect counts(timeline, 3720) == (18, 8) and faint_counts(timeline, 3720) == (20, 14)
  expect timeline.score.abandoned.map(share => share.round) == [30, 31, 32, 33, 34]

  timeline.look_at(29)
  timeline.toggle_pause()
  play_to(edit timeline, 4320)
  expect are_alike(timeline.present, untouched) and flags(timeline).is_empty()
  expect counts(timeline, 3720) == (20, 14) and faint_counts(timeline, 3720) == (18, 8)
  expect timeline.score.abandoned.map(share => share.round) == [29, 30, 31, 32]
}

test "after a look at the past, the night goes on as one that never looked back" {
  var timeline = first_pond_at(600)
  tap(edit timeline, open_water)
  timeline.press(copy timeline.present.habitat.pads[steady_pad].at)
  timeline.move_hand(vec2(-12, 21))
  play_to(edit timeline, 800)
  timeline.release()
  play_to(edit timeline, 3170)
  var unbroken = copy timeline

  timeline.toggle_pause()
  for _ in 0..10 { timeline.look_by(-1) }
  expect timeline.shown().habitat.now == 2040
  timeline.move_hand(open_water)
  expect not timeline.step()
  for _ in 0..11 { timeline.look_by(1) }
  expect timeline.mode is :paused and are_alike(timeline.shown(), unbroken.present)

  timeline.toggle_pause()
  play_to(edit timeline, 4000)
  play_to(edit unbroken, 4000)
  expect are_alike(timeline.present, unbroken.present) and timeline.score == unbroken.score
}

test "a round comes back with its decoy, its neighbors tracked, its reserves and its figures" {
  var timeline = first_pond_at(1320)
  tap(edit timeline, open_water)
  play_to(edit timeline, 1560)
  then = copy timeline.present
  play_to(edit timeline, 1920)
  timeline.clear_decoys()
  timeline.set_attention(4)
  play_to(edit timeline, 2520)
  timeline.look_at(13)
  expect are_alike(timeline.shown(), then) and then.decoys.size == 1 and then.habitat.attention == 2
}

test "an eddy that was under way is let go, drops nothing, and the pads drift home" {
  var timeline = first_pond_at(200)
  timeline.press(open_water)
  play_to(edit timeline, 500)
  timeline.release()
  timeline.look_at(3)
  expect timeline.shown().hand?.eddy() == 1
  expect timeline.shown().habitat.pads.any(pad => (pad.at - pad.root).length() > 6)

  timeline.toggle_pause()
  expect timeline.present.hand is none
  timeline.release()
  play_to(edit timeline, 7000)
  expect timeline.present.decoys.is_empty() and flags(timeline) == [(1, :stirred), (2, :stirred)]
  expect timeline.present.habitat.pads.all(pad => (pad.at - pad.root).length() < 2)
}

test "a tap that was under way as the round began drops nothing either" {
  var timeline = first_pond_at(235)
  timeline.press(open_water)
  play_to(edit timeline, 245)
  timeline.release()
  expect timeline.present.decoys.size == 1
  timeline.look_at(2)
  timeline.release()
  timeline.set_attention(1)
  timeline.release()
  expect timeline.present.decoys.is_empty()
}

test "a call has its room again once the call that crowded it is abandoned" {
  var timeline = first_pond_at(120), restored = 0
  for round in 2..12 {
    play_to(edit timeline, round * 120)
    at_first = timeline.score.share(round - 1)
    play_to(edit timeline, round * 120 + 20)
    restored += at_first.with_room - timeline.score.share(round - 1).with_room
    timeline.look_at(round)
    timeline.toggle_pause()
    expect timeline.score.share(round - 1) == at_first
  }

  expect restored > 0
}

test "in the past, what would change nothing there doesn't leave it" {
  var timeline = first_pond_at(400)
  timeline.pester_best_singer()
  timeline.set_attention(4)
  timeline.look_at(2)
  before = copy timeline
  timeline.clear_decoys()
  timeline.set_attention(2)
  expect timeline.chosen() == 2 and timeline.score == before.score
  expect are_alike(timeline.present, before.present)
  timeline.set_attention(4)
  expect timeline.present.habitat.now == 240 and flags(timeline) == [(2, :tracked(4))]
}

test "after ten minutes there are sixty rounds, and those that dropped off never return" {
  set_time_limit(4m)
  var timeline = first_pond_at(130)
  timeline.set_attention(3)
  play_to(edit timeline, 36_150)
  expect (timeline.score.oldest, timeline.score.latest()) == (242, 301)
  for _ in 0..70 { timeline.look_by(-1) }
  expect timeline.chosen() == 242 and flags(timeline).is_empty()

  timeline.look_at(281)
  timeline.toggle_pause()
  play_to(edit timeline, 282 * 120)
  timeline.look_at(0)
  expect timeline.chosen() == 242 and timeline.score.latest() == 282

  // The faint line drops off with its rounds.
  timeline.look_at(283)
  timeline.toggle_pause()
  play_to(edit timeline, 358 * 120)
  expect timeline.score.abandoned.map(share => share.round) == [299, 300]
}

test "in the past, a tap on a caller only looks, and dragging his pad goes on from there" {
  var timeline = first_pond_at(700)
  timeline.look_at(3)
  at = steady_caller_in(timeline.shown()).body.at
  timeline.press(at)
  timeline.move_hand(at + 1)
  for _ in 0..19 { timeline.step() }
  timeline.release()
  timeline.move_hand(open_water)
  for _ in 0..60 { timeline.step() }
  expect timeline.chosen() == 3 and are_alike(timeline.present, first_pond_at(700).present)

  var direct = first_pond_at(360)
  timeline.press(at)
  direct.press(at)
  timeline.move_hand(open_water)
  direct.move_hand(open_water)
  play_to(edit timeline, 420)
  play_to(edit direct, 420)
  expect are_alike(timeline.present, direct.present) and flags(timeline) == [(3, :dragged_pad)]
}

test "in the past, holding a swimmer stirs an eddy, as soon as it would in the present" {
  var timeline = first_pond_at(700)
  timeline.look_at(4)
  timeline.press(copy swimmers_in_the_open(timeline.shown())[0].body.at)
  for _ in 0..20 { timeline.step() }
  expect timeline.mode is :playing and timeline.present.habitat.now == 480
  expect timeline.hand()?.is_tap() == false
  timeline.step()
  expect flags(timeline) == [(4, :stirred)]
}

test "choosing another round ends a press on a frog in the past" {
  var timeline = first_pond_at(700)
  timeline.look_at(3)
  timeline.press(steady_caller_in(timeline.shown()).body.at)
  timeline.look_by(-1)
  timeline.move_hand(open_water)
  for _ in 0..60 { timeline.step() }
  expect timeline.chosen() == 2
}

test "in the past, a press leaves it just if a tap would drop a decoy, or it's on a pad or a decoy" (
  x: i8,
  y: i8,
  moves: List<(i8, i8, u8)>,
) {
  var timeline = first_pond_at(239)
  tap(edit timeline, vec2(69, 12))
  play_to(edit timeline, 400)
  timeline.look_at(2)
  (before, pond, at) = (copy timeline, copy timeline.shown(), vec2(F32(x) * 0.7, F32(y) * 0.45))
  if pond.frog_at(at) is not none { return }

  var tapped = copy pond
  tapped.press(at)
  tapped.release()
  timeline.press(at)
  if tapped.decoys != pond.decoys or pads.room_at(at, pond.habitat.pads) < 0.5 {
    expect timeline.mode is :playing
    return
  }

  for (across, down, ticks) in moves {
    timeline.move_hand(vec2(F32(across), F32(down)) / 2)
    for _ in 0..Int(ticks) { timeline.step() }
  }

  timeline.release()
  expect timeline.chosen() == 2 and timeline.score == before.score
  expect are_alike(timeline.present, before.present)
}

// ## Winding

// D was pressed at tick 3600. Left alone, that decoy calls at 4179, 4299, 4419 and so on.
fn pestered_pond_at(tick: Size) -> Timeline {
  var timeline = first_pond_at(3600)
  timeline.pester_best_singer()
  play_to(edit timeline, tick)
  timeline
}

// Presses the first decoy, and leaves it pressed.
fn hold(edit timeline: Timeline, from: Size, to: Size) {
  play_to(edit timeline, from)
  timeline.press(copy timeline.present.decoys[0].at)
  play_to(edit timeline, to)
}

// Plays on, and returns the ticks of a decoy's calls on the score, from 4200 on.
fn calls_by(edit timeline: Timeline, tick: Size, id: Int = 0) -> List<Size> {
  play_to(edit timeline, tick)
  timeline.score.calls
    .filter(call => call.voice == :decoy(id) and call.start >= 4200)
    .map(call => call.start)
}

test "a wound decoy calls as it's let go, and callers who track it go by its new moment" {
  var timeline = pestered_pond_at(4320), alone = copy timeline
  expect calls_by(edit alone, 4600) == [4299, 4419, 4539]
  hold(edit timeline, 4320, 4358)
  timeline.release()
  play_to(edit timeline, 4359)

  pond = copy timeline.present
  heard = pond.males
    .filter(male => male.role is :calling)
    .flat_map(male => male.song.neighbors(male.body.at, pond.habitat).tracked)
    .filter(call => call.voice == :decoy(0))
  expect not heard.is_empty() and heard.all(call => call.start == 4359)
  expect calls_by(edit timeline, 4600) == [4299, 4359, 4479, 4599]
  expect flags(timeline) == [(30, :dropped(0)), (36, :wound(0))]
}

// There's a second decoy too.
fn after_a_long_hold() -> Timeline {
  var timeline = pestered_pond_at(3840)
  timeline.pester_best_singer()
  hold(edit timeline, 4200, 4400)
  timeline.release()
  timeline
}

test "a held decoy calls as before, and only it and the round where it's let go are changed" {
  var timeline = after_a_long_hold()
  expect calls_by(edit timeline, 4600) == [4299, 4401, 4521]
  expect flags(timeline) == [(30, :dropped(0)), (32, :dropped(1)), (36, :wound(0))]

  others = timeline.score.calls.filter(call => call.voice == :decoy(1)).map(call => call.start)
  expect others.size >= 6 and others.all(start => start % 120 == others[0] % 120)
}

test "a press of 19 ticks takes a decoy out, and one of 20 winds it" {
  (until, calls, deed) = each(
    (4359, List.filled(0, Size(0)), Deed.took_out(0)),
    (4360, List.filled(1, Size(4361)), Deed.wound(0)),
  )
  var timeline = pestered_pond_at(4340)
  hold(edit timeline, 4340, until)
  timeline.release()
  expect calls_by(edit timeline, 4439)[1..] == calls and timeline.score.deeds_in(36) == [deed]
}

test "a hold that turns into a drag winds nothing" {
  var timeline = pestered_pond_at(4300)
  hold(edit timeline, 4300, 4340)
  timeline.move_hand(timeline.present.decoys[0].at + vec2(10, 0))
  play_to(edit timeline, 4380)
  timeline.release()
  expect calls_by(edit timeline, 4500) == [4299, 4419]
  expect flags(timeline) == [(30, :dropped(0)), (36, :dragged_decoy)]
}

test "a hold that ends by a pause, by a look at the past or by a lost touch winds nothing" {
  var timeline = pestered_pond_at(4320)
  hold(edit timeline, 4320, 4360)
  match each("pause", "look", "lose") {
    "pause" => timeline.toggle_pause()
    "look" => for rounds in [-1, 1] { timeline.look_by(rounds) }
    else => timeline.cancel_press()
  }

  timeline.release()
  if timeline.mode is :paused { timeline.toggle_pause() }
  expect calls_by(edit timeline, 4500) == [4299, 4419] and flags(timeline) == [(30, :dropped(0))]
}

test "a hold that ends by a pause leaves the decoy, the pads and the frogs as if it had never been" {
  var timeline = pestered_pond_at(4320), alone = copy timeline
  hold(edit timeline, 4320, 4360)
  timeline.toggle_pause()
  timeline.release()
  timeline.toggle_pause()
  for tick in [4360, 4361, 5400] {
    play_to(edit timeline, tick)
    play_to(edit alone, tick)
    expect are_alike(timeline.present, alone.present)
  }
}

test "a hold whose decoy is cleared away winds nothing, and drops nothing" {
  var timeline = pestered_pond_at(4320)
  hold(edit timeline, 4320, 4360)
  timeline.clear_decoys()
  timeline.release()
  expect calls_by(edit timeline, 4600) == [4299] and timeline.present.decoys.is_empty()
  expect timeline.score.deeds_in(36) == [Deed.took_out(0)]
}

test "however the held decoy goes, the rest of the press earns no flag, and no other press is lost" {
  (held, way, ticks) = (each(0, 1), each("clear", "sixth"), each(5, 30))
  var timeline = first_pond_at(200)
  for _ in 0..5 { timeline.pester_best_singer() }
  timeline.press(copy timeline.present.decoys[held].at)
  play_to(edit timeline, 200 + ticks)
  if way == "clear" { timeline.clear_decoys() } else { timeline.pester_best_singer() }
  before = flags(timeline)
  has_gone = timeline.present.decoys.all(decoy => decoy.id != held)

  if each(true, false) { timeline.move_hand(open_water) }
  play_to(edit timeline, 500)
  timeline.release()
  expect has_gone == (held == 0 or way == "clear") and (flags(timeline) == before) == has_gone
}

test "going back to after a winding keeps it, and going back into the hold undoes it" {
  var timeline = after_a_long_hold()
  play_to(edit timeline, 4800)
  timeline.look_at(37)
  timeline.toggle_pause()
  expect calls_by(edit timeline, 4600) == [4299, 4401, 4521]
  expect timeline.score.deeds_in(36) == [Deed.wound(0)]

  timeline.look_at(36)
  timeline.toggle_pause()
  timeline.release()
  expect calls_by(edit timeline, 4600) == [4299, 4419, 4539]
  expect timeline.score.deeds_in(36).is_empty()
}

test "winding a decoy to the moment that it had earns a flag, and it calls just once" {
  var timeline = pestered_pond_at(4320)
  hold(edit timeline, 4320, 4418)
  timeline.release()
  expect calls_by(edit timeline, 4600) == [4299, 4419, 4539]
  expect timeline.score.deeds_in(36) == [Deed.wound(0)]
}

test "in the past, holding a decoy goes on from there and winds it, even with a frog on it" {
  var timeline = first_pond_at(239)
  var ahead = copy timeline
  ahead.step()
  swimmer = copy swimmers_in_the_open(ahead.present)[0].body.at
  tap(edit timeline, swimmer + vec2(5, 0))
  play_to(edit timeline, 500)
  timeline.look_at(2)
  is_on_frog = each(false, true)
  at = swimmer.mix(timeline.shown().decoys[0].at, if is_on_frog { 0.4 } else { 1 })
  expect (timeline.shown().frog_at(at) is not none) == is_on_frog

  timeline.press(at)
  for _ in 0..30 { timeline.step() }
  timeline.release()
  now = timeline.present.habitat.now
  expect now == (if is_on_frog { 250 } else { 270 })
  expect timeline.present.decoys[0].phase == now - 239
  expect flags(timeline) == [(1, :dropped(0)), (2, :wound(0))]
}
