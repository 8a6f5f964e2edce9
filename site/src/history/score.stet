// The score: a record of the latest rounds. Rounds are numbered from the night's first tick.
import ../pond/habitat { Attention }
import ../rules/beat { call_ticks, period }
import ../rules/roster { Call }
import ./room

pub const most_rounds = 60

// Something that the viewer did.
pub type Deed =
  | dropped(decoy: Int)
  | took_out(decoy: Int)
  | wound(decoy: Int)
  | dragged_pad
  | dragged_decoy
  | stirred
  | tracked(Attention)

pub data Flag { round: Size, deed: Deed }

// How many frog calls began in a round, and how many of them had room.
pub data Share { round: Size, frog_calls: Size, with_room: Size }

// `oldest` is the first round that's left, and `now` the last tick that was recorded. `calls` also
// has the few from just before the oldest round, since they may have crowded its first.
// `abandoned` is the line of the night that was last left behind, as far as its counts were final.
pub type Score {
  pub readonly oldest: Size,
  pub readonly now: Size,
  pub readonly calls: List<Call>,
  pub readonly flags: List<Flag> = [],
  pub readonly abandoned: List<Share> = [],
}
  claim @oldest <= @now / period < @oldest + 60

  // No call is there twice, and none is from a time that hasn't come.
  claim are_distinct(@calls)
  claim every call in @calls { @oldest * period - call_ticks < call.start <= @now }
  claim every flag in @flags { @oldest <= flag.round <= @now / period }
  claim every share in @abandoned { @oldest <= share.round < @oldest + 60 }

  // A round that has dropped off never returns.
  claim every method { @oldest >= old @oldest }

Score is Equal

pub spec fn are_distinct(calls: [Call]) -> Bool {
  every a in 0..calls.size {
    every b in 0..a {
      calls[a].voice != calls[b].voice or calls[a].start != calls[b].start
    }
  }
}

// `air` is what can be heard at `now`, which is the first tick of a round.
pub fn Score.new(now: Size, air: [Call]) -> Score {
  proved require are_distinct(air) and every call in air { call.start <= now }
  claim result.oldest == now / 120 and result.flags.is_empty() and result.abandoned.is_empty()
  claim result.calls == air.filter(call => call.start > result.oldest * period - call_ticks)

  oldest = now / period
  Score { oldest, now, calls: air.filter(call => call.start > oldest * period - call_ticks) }
}

// The round that's under way.
pub fn Score.latest(self) -> Size { @now / period }

// The first round whose counts may yet change, since a call that's still to come could crowd its
// last.
fn Score.first_not_final(self) -> Size { max(@now - call_ticks, 0) / period }

pub fn Score.is_final(self, round: Size) -> Bool { round < @first_not_final() }

// As it would be if nothing more happened in this round, which is the same from tick to tick.
pub fn Score.at_end_of_round(self) -> Score { Score { ..self, now: (@latest() + 1) * period - 1 } }

pub fn Score.calls_in(self, round: Size) -> List<Call> {
  claim result == @calls.filter(call => round * 120 <= call.start < round * 120 + 120)

  @calls.filter(call => call.start / period == round)
}

pub fn Score.deeds_in(self, round: Size) -> List<Deed> {
  @flags.filter(flag => flag.round == round).map(flag => flag.deed)
}

pub fn Score.share(self, round: Size) -> Share {
  spec counted = @calls_in(round).filter(call => call.voice is :male(_))
  claim result.round == round and result.frog_calls == counted.size
  claim result.with_room == counted.count(call => not room.is_crowded(call, @calls))

  frogs = @calls_in(round).filter(call => call.voice is :male(_))
  around = @calls.filter(call => (call.start / period - round).abs() <= 1)
  prove every call in frogs {
    room.is_crowded(call, around) == room.is_crowded(call, @calls)
  }

  Share {
    round,
    frog_calls: frogs.size,
    with_room: frogs.count(call => room.has_room(call, around)),
  }
}

// Moves on by a tick. `air` is what can be heard at the new one.
pub fn Score.record(edit self, air: [Call]) {
  proved require are_distinct(air)
  claim @now == old @now + 1 and @oldest == max(old @oldest, @now / 120 - 59)
  claim @calls
    == (old @calls).filter(call => call.start > @oldest * period - call_ticks)
      + air.filter(call => call.start == @now)

  now = @now + 1
  if now / period == @oldest + most_rounds {
    oldest = @oldest + 1
    @calls.retain(call => call.start > oldest * period - call_ticks)
    @flags.retain(flag => flag.round >= oldest)
    @abandoned.retain(share => share.round >= oldest)
    @oldest = oldest
  }

  @calls.append(air.filter(call => call.start == now))
  @now = now
}

// Once the next round is 16 ticks old, no call that's still to come changes a round's counts.
pub proof fn final_counts_stand(before: Score, after: Score, later: [Call], round: Size) {
  require (round + 1) * 120 + 16 <= before.now
  require after.calls == before.calls + later and every call in later { call.start > before.now }
  claim after.share(round) == before.share(round)
}

// A deed that's repeated within a round, as a drag is at each tick, keeps only its latest flag.
pub fn Score.flag(edit self, deed: Deed) {
  flag = Flag { round: @latest(), deed }
  @flags.retain(other => other != flag)
  @flags.push(flag)
}

// Goes back to a round's first tick. The calls that began at that very tick have been made by then.
pub fn Score.rewind(edit self, round: Size) {
  proved require @oldest <= round <= @latest()
  claim @now == round * 120 and @oldest == old @oldest
  claim @calls == (old @calls).filter(call => call.start <= @now)
  claim @flags == (old @flags).filter(flag => flag.round < round)

  // The faint line has just the rounds whose counts were final.
  claim every k, share in @abandoned { share == (old self).share(round + k) }
  claim every k: Size {
    (k < @abandoned.size) == ((round + k + 1) * 120 + 16 <= old @now)
  }

  @abandoned = List.filled_by(max(@first_not_final() - round, 0), k => @share(round + k))
  @calls.retain(call => call.start <= round * period)
  @flags.retain(flag => flag.round < round)
  @now = round * period
}
