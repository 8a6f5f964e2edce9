import shading { vec2 }

const open_water: Vec2 = vec2(-24, 0)

fn play_to(edit timeline: Timeline, tick: Size) {
  for _ in timeline.present.habitat.now..tick { timeline.step() }
}

fn first_pond_at(tick: Size) -> Timeline {
  var timeline = Timeline(Pond(1))
  play_to(edit timeline, tick)
  timeline
}

fn tap(edit timeline: Timeline, at: Vec2) {
  timeline.press(at)
  timeline.release()
}

// The frog calls of the round from this tick, and those that had room.
fn counts(timeline: Timeline, tick: Size) -> (Int, Int) {
  share = timeline.score.share(tick / 120)
  (share.frog_calls, share.with_room)
}

fn flags(timeline: Timeline) -> List<(Int, Deed)> {
  timeline.score.flags.map(flag => (flag.round, flag.deed))
}

test "the first pond, left alone, has more calls with room once its teams have formed" {
  timeline = first_pond_at(4320)
  expect counts(timeline, 240) == (23, 10)
  expect counts(timeline, 2400) == (22, 16)
  expect counts(timeline, 3720) == (20, 14)
  expect Set.of(timeline.score.calls_in(20).map(call => call.start)).size == 5
  expect flags(timeline).is_empty() and timeline.score.oldest == 1
}

test "each thing that the viewer does flags its round, and a long one flags each that it acts in" {
  var timeline = first_pond_at(239)
  tap(edit timeline, open_water)
  play_to(edit timeline, 240)
  timeline.press(open_water)
  timeline.move_hand(vec2(-12, 21))
  play_to(edit timeline, 360)
  timeline.release()
  timeline.clear_decoys()
  timeline.press(open_water)
  play_to(edit timeline, 500)
  timeline.release()
  play_to(edit timeline, 720)
  timeline.press(copy timeline.present.habitat.pads[0].at)
  timeline.move_hand(open_water)
  play_to(edit timeline, 730)
  timeline.set_attention(4)
  expect flags(timeline) == [
    (1, :dropped(0)),
    (2, :dragged_decoy),
    (3, :took_out(0)),
    (3, :stirred),
    (4, :stirred),
    (6, :dragged_pad),
    (6, :tracked(4)),
  ]
}

test "what changes nothing earns no flag" {
  var timeline = first_pond_at(120)
  timeline.clear_decoys()
  timeline.set_attention(2)
  tap(edit timeline, vec2(-78, -48))
  timeline.press(copy timeline.present.habitat.pads[0].at)
  play_to(edit timeline, 200)
  timeline.release()
  timeline.press(open_water)
  play_to(edit timeline, 210)
  timeline.cancel_press()
  expect flags(timeline).is_empty()
}

test "a tap takes a decoy out, but a sixth decoy only counts as dropped" {
  var timeline = first_pond_at(120)
  for _ in 0..6 { timeline.pester_best_singer() }
  tap(edit timeline, copy timeline.present.decoys[4].at)
  expect timeline.score.deeds_in(1)
    == List.filled_by(6, id => Deed.dropped(id)) + [Deed.took_out(5)]
}
