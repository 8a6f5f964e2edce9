import ../history/helpers { score_of }
import ../history/timeline { Timeline }
import ../pond/pond { Pond }
import ../rules/helpers as rules_helpers { decoy_call, frog_call }

test "calls that coincide make one heavier note, and a decoy's stays apart from them" {
  calls = [
    frog_call(0, 110, 0),
    decoy_call(0, 150, 900),
    frog_call(1, 150, 0),
    frog_call(2, 150, 300),
    frog_call(3, 151, 600),
    frog_call(0, 240, 0),
  ]
  [first, second] = columns(score_of(calls, 240)) else panic("there are two rounds")
  expect first.notes == [
    Note { moment: 30, is_decoy: false, calls: 2 },
    Note { moment: 31, is_decoy: false, calls: 1 },
    Note { moment: 30, is_decoy: true, calls: 1 },
  ]
  expect second.notes == [Note { moment: 0, is_decoy: false, calls: 1 }]
}

test "a male's own calls are those in the score's rounds, even two in one round" {
  calls = [frog_call(0, 110, 0), frog_call(1, 130, 0), decoy_call(0, 140, 0)]
  expect solo(score_of(calls + [frog_call(0, 241, 0), frog_call(0, 355, 0)], 400), 0) == [241, 355]
}

test "the line breaks at a round without frog calls" {
  score = score_of(
    [
      frog_call(0, 130, 0),
      frog_call(0, 250, 0),
      frog_call(1, 250, 10),
      frog_call(2, 250, 20),
      frog_call(3, 300, 0),
      decoy_call(0, 370, 0),
      frog_call(0, 490, 0),
      decoy_call(0, 490, 0),
    ],
    500,
  )
  expect line(columns(score).map(column => column.share), 1) == "M0.5 0h0L1.5 75M3.5 100h0"
  expect caption(score, 1) == "6 seconds ago: 1 frog call, 1 had room."
  expect caption(score, 2) == "4 seconds ago: 4 frog calls, 1 had room."
  expect caption(score, 3) == "2 seconds ago: no frog calls."
}

test "a caption says what the viewer did in that round, and what the abandoned night had" {
  var score = score_of([frog_call(0, 240, 0), frog_call(1, 250, 0)], 300)
  score.flag(:dropped(0))
  expect caption(score, 2) == "1 second ago: 2 frog calls, 0 had room. You dropped a decoy."
  expect columns(score).map(column => column.is_flagged) == [false, true]

  for _ in 300..376 { score.record([]) }
  score.rewind(2)
  deeds: List<Deed> = [
    :tracked(1), :tracked(3), :tracked(1), :dropped(0), :dropped(1), :took_out(0),
  ]
  for deed in deeds + [Deed.stirred, :dragged_pad, :dragged_decoy] { score.flag(deed) }
  for _ in 240..375 { score.record([]) }
  expect not caption(score, 2).contains("was")
  score.record([])
  expect caption(score, 2)
    == "2 seconds ago: 1 frog call, 1 had room (was 0 of 2). You dropped 2 decoys, took out a decoy, "
      + "dragged a decoy, dragged a pad, stirred an eddy and chose 1 neighbor."
}

test "a caption counts the decoys that were wound, however often each was" {
  var score = score_of([], 130)
  for _ in 0..2 { score.flag(:wound(0)) }
  expect caption(score, 1) == "A moment ago: no frog calls. You wound a decoy."
  for deed in [Deed.wound(1), :took_out(0)] { score.flag(deed) }
  expect caption(score, 1).ends_with(" You wound 2 decoys and took out a decoy.")
}

// D is pressed at the tick `pester`, if the night passes through it.
fn play_tick(edit timeline: Timeline, pester: Size) {
  if timeline.present.habitat.now == pester { timeline.pester_best_singer() }
  timeline.step()
}

test "a night that's played again with the same actions never reads as changed" (
  seed: u8,
  pester: u8,
  left: u8,
  back: u8,
) {
  set_time_limit(4m)
  var timeline = Timeline(Pond(seed))
  for _ in 0..230 + Int(left) { play_tick(edit timeline, 120 + Int(pester)) }
  timeline.look_by(-1 - Int(back) % 4)
  timeline.toggle_pause()

  while timeline.present.habitat.now < 750 {
    score = timeline.score
    for before in score.abandoned.filter(share => share.round <= score.latest()) {
      if caption(score, before.round).contains("was") { expect score.share(before.round) == before }
    }

    play_tick(edit timeline, 120 + Int(pester))
  }

  for before in timeline.score.abandoned {
    expect timeline.score.share(before.round) == before
    expect caption(timeline.score, before.round).contains("(was {before.with_room} of ")
  }
}
