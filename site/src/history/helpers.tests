import shading { Vec2 }
import ../pond/pond { Pond }
import ../rules/roster { Call }
import ./score { Deed, Score }
import ./timeline { Timeline }

// The score from tick 120 until `now`, of a night that has just these calls.
pub fn score_of(calls: [Call], now: Size) -> Score {
  var score = Score(120, calls.filter(call => call.start <= 120))
  for tick in 121..=now { score.record(calls.filter(call => call.start <= tick)) }
  score
}

// A pond has no `==`, since its random numbers have none. So this compares the next that each
// draws.
pub fn are_alike(a: Pond, b: Pond) -> Bool {
  var one = copy a.habitat, other = copy b.habitat
  (a.males, a.females, a.young, a.fireflies) == (b.males, b.females, b.young, b.fireflies)
    and (a.decoys, a.hand) == (b.decoys, b.hand)
    and (one.now, one.pads, one.air, one.recent, one.ripples)
      == (other.now, other.pads, other.air, other.recent, other.ripples)
    and (one.swimmers, one.attention, one.tally) == (other.swimmers, other.attention, other.tally)
    and one.roster.accounts == other.roster.accounts
    and one.rng.float() == other.rng.float()
}

// A round's frog calls, and those that had room.
pub fn counts(score: Score, round: Size) -> (Int, Int) {
  share = score.share(round)
  (share.frog_calls, share.with_room)
}

pub fn play_to(edit timeline: Timeline, tick: Size) {
  for _ in timeline.present.habitat.now..tick { timeline.step() }
}

pub fn first_pond_at(tick: Size) -> Timeline {
  var timeline = Timeline(Pond(1))
  play_to(edit timeline, tick)
  timeline
}

pub fn tap(edit timeline: Timeline, at: Vec2) {
  timeline.press(at)
  timeline.release()
}

pub fn flags(timeline: Timeline) -> List<(Int, Deed)> {
  timeline.score.flags.map(flag => (flag.round, flag.deed))
}
