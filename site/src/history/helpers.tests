import ../pond/pond { Pond }
import ../rules/roster { Call, MaleId, Roster, Spot }
import ./score { Score }

// `x` and `y` are in tenths of a unit.
pub fn frog_call(id: MaleId, start: Size, x: Int, y: Int = 0) -> Call {
  var males = Roster()
  _ = males.take_pad(id, id)
  males.feed(id, 1)
  males.call(id, start, Spot { x, y }, 100) else panic("he has a pad and a unit")
}

pub fn decoy_call(id: Int, start: Size, x: Int) -> Call {
  Call.of_decoy(id, start, Spot { x, y: 0 }, 240)
}

// The score from tick 120 until `now`, of a night that has just these calls.
pub fn score_of(calls: [Call], now: Size) -> Score {
  var score = Score(120, calls.filter(call => call.start <= 120))
  for tick in 121..=now { score.record(calls.filter(call => call.start <= tick)) }
  score
}

// A pond has no `==`, since its random numbers have none. So this compares the next that each
// draws.
pub fn are_alike(a: Pond, b: Pond) -> Bool {
  var one = copy a.habitat, other = copy b.habitat
  (a.males, a.females, a.young, a.fireflies) == (b.males, b.females, b.young, b.fireflies)
    and (a.decoys, a.hand) == (b.decoys, b.hand)
    and (one.now, one.pads, one.air, one.recent, one.ripples)
      == (other.now, other.pads, other.air, other.recent, other.ripples)
    and (one.swimmers, one.attention, one.tally) == (other.swimmers, other.attention, other.tally)
    and one.roster.accounts == other.roster.accounts
    and one.rng.float() == other.rng.float()
}
