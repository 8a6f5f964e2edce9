// What earns a flag, and that a night without one is as if it had been left alone.
import shading { Vec2, vec2 }
import ../pond/helpers as pond_helpers { open_water, steady_pad }
import ../pond/pond { Pond }
import ../rules/roster { MaleId, PadId }
import ./helpers { are_alike, counts, first_pond_at, flags, play_to, tap }
import ./score { Deed }

test "each thing that the viewer does flags its round, and a long one flags each that it acts in" {
  var timeline = first_pond_at(239)
  tap(edit timeline, open_water)
  play_to(edit timeline, 240)
  timeline.press(open_water)
  timeline.move_hand(vec2(-12, 21))
  play_to(edit timeline, 360)
  timeline.release()
  timeline.clear_decoys()
  timeline.press(open_water)
  play_to(edit timeline, 500)
  timeline.release()
  play_to(edit timeline, 720)
  timeline.press(copy timeline.present.habitat.pads[steady_pad].at)
  timeline.move_hand(open_water)
  play_to(edit timeline, 730)
  timeline.set_attention(4)
  expect flags(timeline) == [
    (1, :dropped(0)),
    (2, :dragged_decoy),
    (3, :took_out(0)),
    (3, :stirred),
    (4, :stirred),
    (6, :dragged_pad),
    (6, :tracked(4)),
  ]
}

test "what changes nothing earns no flag" {
  var timeline = first_pond_at(120)
  timeline.clear_decoys()
  timeline.set_attention(2)
  tap(edit timeline, vec2(-78, -48))
  timeline.press(copy timeline.present.habitat.pads[steady_pad].at)
  play_to(edit timeline, 200)
  timeline.release()
  timeline.press(open_water)
  play_to(edit timeline, 210)
  timeline.cancel_press()
  expect flags(timeline).is_empty()
}

test "a tap takes a decoy out, but a sixth decoy only counts as dropped" {
  var timeline = first_pond_at(120)
  for _ in 0..6 { timeline.pester_best_singer() }
  tap(edit timeline, copy timeline.present.decoys[4].at)
  expect timeline.score.deeds_in(1)
    == List.filled_by(6, id => Deed.dropped(id)) + [Deed.took_out(5)]
}

test "a press on a caller that's short, long or trembling leaves the night alone" {
  (ticks, stray) = each((6, 0), (100, 0), (6, 1))
  var timeline = first_pond_at(3600), alone = copy timeline
  caller = vec2(5.3, -36.8)
  timeline.press(caller)
  expect timeline.hand()?.grip is some(:pad(_)) and timeline.hand()?.frog is not none
  timeline.move_hand(caller + vec2(F32(stray), 0))
  play_to(edit timeline, 3600 + ticks)
  timeline.release()
  play_to(edit timeline, 7300)
  play_to(edit alone, 7300)
  expect counts(timeline.score, 57) == (18, 16) and flags(timeline).is_empty()
  expect are_alike(timeline.present, alone.present) and timeline.score == alone.score
}

type Target = pad(PadId) | frog(MaleId) | decoy | place(x: i8, y: i8)
type Ending = release | lost_touch | pause | look | go_back

fn place_of(target: Target, pond: Pond) -> Vec2 {
  match target {
    :pad(id) => pond.habitat.pads[id].at
    :frog(id) => pond.males[id].body.at
    :decoy => pond.decoys[0].at
    :place(x, y) => vec2(F32(x), F32(y)) * 0.6
  }
}

// The press begins just before a round does, so going back lands in the middle of it.
test "whatever is pressed, and however that ends, a night without a flag is as if left alone" (
  target: Target,
  stray: i8,
  ticks: u8,
  ending: Ending,
) {
  var timeline = first_pond_at(130)
  tap(edit timeline, open_water)
  play_to(edit timeline, 350)
  var alone = copy timeline

  at = place_of(target, timeline.present)
  timeline.press(at)
  timeline.move_hand(at + vec2(F32(stray) / 60, 0))
  play_to(edit timeline, 350 + Int(ticks))
  match ending {
    :release => timeline.release()
    :lost_touch => timeline.cancel_press()
    :pause => timeline.toggle_pause()
    :look => for rounds in [-1, 1] { timeline.look_by(rounds) }
    :go_back => timeline.look_by(-1)
  }

  if timeline.mode is not :playing { timeline.toggle_pause() }
  play_to(edit timeline, 620)
  play_to(edit alone, 620)
  expect flags(timeline) != flags(alone) or are_alike(timeline.present, alone.present)
}
