// A slow model of going back. It keeps no ponds, but only a diary of what the viewer did, and plays
// the night again from its first picture.
import shading { Vec2, vec2 }
import ../pond/habitat { Attention }
import ../pond/pond { Pond }
import ../rules/roster { Call, MaleId }
import ./helpers { are_alike }
import ./timeline { Timeline }

type Act = press(Vec2) | move(Vec2) | release | cancel | pester | clear | track(Attention)

data Diary { seed: Int, now: Int = 120, acts: List<(Int, Act)> = [] }

fn Diary.note(edit self, act: Act) { @acts.push((@now, act)) }

fn Diary.as_of(self, tick: Int) -> Diary {
  Diary { seed: @seed, now: tick, acts: @acts.filter(((when, _)) => when < tick) }
}

// The pond, and every call that can have been heard since just before the first picture.
fn Diary.replay(self) -> (Pond, List<Call>) {
  var pond = Pond(@seed), calls = pond.habitat.air
  loop {
    now = pond.habitat.now
    for (_, act) in @acts.filter(((when, _)) => when == now) {
      match act {
        :press(at) => pond.press(at)
        :move(at) => pond.move_hand(at)
        :release => pond.release()
        :cancel => pond.cancel_press()
        :pester => pond.pester_best_singer()
        :clear => pond.clear_decoys()
        :track(count) => pond.set_attention(count)
      }
    }

    if now == @now { return (pond, calls) }
    pond.step()
    calls.append(pond.habitat.air.filter(call => call.start == now + 1))
  }
}

fn expect_agreement(timeline: Timeline, diary: Diary) {
  (pond, calls) = diary.replay()
  expect are_alike(timeline.present, pond) and timeline.score.latest() == diary.now / 120
  for round in 1..=diary.now / 120 {
    made = calls.filter(call => call.start / 120 == round)
    frogs = made.filter(call => call.voice is :male(_))
    crowded = frogs.count(call => calls.any(other => {
      apart = F64(other.at.x - call.at.x).hypot(F64(other.at.y - call.at.y))
      other != call and (other.start - call.start).abs() <= 15 and apart < 249.9999
    }))

    share = timeline.score.share(round)
    expect timeline.score.calls_in(round) == made
    expect (share.frog_calls, share.with_room) == (frogs.size, frogs.size - crowded)
  }
}

// A drag, an eddy or a winding goes on until a later gesture ends it.
type Gesture =
  | drag(MaleId, x: i8, y: i8)
  | hold(x: i8, y: i8)
  | hold_decoy
  | release
  | pester
  | clear
  | track(Attention)
  | peek(rounds: u8, at: MaleId)
  | go_back(rounds: u8)

// Returns the diary as it was when the chosen round began.
fn look_back(edit timeline: Timeline, diary: Diary, rounds: u8) -> Diary {
  timeline.look_by(-1 - Int(rounds) % 6)
  then = diary.as_of(max(diary.now / 120 - Int(rounds) % 6, 1) * 120)
  expect are_alike(timeline.shown(), then.replay().0)
  then
}

fn make(edit timeline: Timeline, edit diary: Diary, gesture: Gesture) {
  match gesture {
    :drag(id, x, y) => {
      (from, to) = (timeline.present.males[id].body.at, vec2(F32(x), F32(y)) / 2)
      timeline.press(from)
      timeline.move_hand(to)
      diary.note(:press(from))
      diary.note(:move(to))
    }
    :hold(x, y) => {
      timeline.press(vec2(F32(x), F32(y)) / 2)
      diary.note(:press(vec2(F32(x), F32(y)) / 2))
    }
    :hold_decoy => {
      if timeline.present.decoys.is_empty() { make(edit timeline, edit diary, :pester) }
      at = copy timeline.present.decoys[0].at
      timeline.press(at)
      diary.note(:press(at))
    }
    :release => {
      timeline.release()
      diary.note(:release)
    }
    :pester => {
      timeline.pester_best_singer()
      diary.note(:pester)
    }
    :clear => {
      timeline.clear_decoys()
      diary.note(:clear)
    }
    :track(count) => {
      timeline.set_attention(count)
      diary.note(:track(count))
    }
    :peek(rounds, id) => {
      _ = look_back(edit timeline, diary, rounds)
      at = copy timeline.shown().males[id].body.at
      timeline.press(at)
      timeline.step()
      timeline.release()
      timeline.look_by(6)
      timeline.toggle_pause()
      diary.note(:cancel)
    }
    :go_back(rounds) => {
      diary = look_back(edit timeline, diary, rounds)
      timeline.toggle_pause()
      diary.note(:cancel)
      expect timeline.score.flags.all(flag => flag.round * 120 < diary.now)
    }
  }
}

test "after any gestures and goings back, the night is the one that its diary gives" (
  seed: u8,
  steps: List<(Gesture, u8)>,
) {
  set_time_limit(8m)
  var timeline = Timeline(Pond(seed)), diary = Diary { seed }
  for (gesture, ticks) in steps[..min(steps.size, 8)] {
    make(edit timeline, edit diary, gesture)
    for _ in 0..Int(ticks) { timeline.step() }
    diary.now += ticks
  }

  expect_agreement(timeline, diary)
}
