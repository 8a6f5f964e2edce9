// What the score's chart shows and says, worked out apart from the views that draw it.
import ../history/score { Deed, Score, Share }
import ../rules/beat { Phase, period, ticks_per_second }
import ../rules/roster { Call, MaleId }

// The frogs' calls, or the decoys', that began at one moment of a round.
pub data Note { moment: Phase, is_decoy: Bool, calls: Size }

pub data Column { key round: Size, notes: List<Note>, is_flagged: Bool, share: Share }

pub fn columns(score: Score) -> List<Column> {
  List.filled_by(score.latest() - score.oldest + 1, k => {
    round = score.oldest + k
    is_flagged = not score.deeds_in(round).is_empty()
    Column { round, notes: notes(score.calls_in(round)), is_flagged, share: score.share(round) }
  })
}

// The decoys' come last, so that they're drawn over those of the frogs whose moments they stole.
fn notes(calls: [Call]) -> List<Note> {
  var counts = Map<(Bool, Phase), Size>()
  for call in calls {
    counts.get_or_insert((call.voice is :decoy(_), beat.phase_of(call.start)), 0) += 1
  }

  counts
    .map(((is_decoy, moment), count) => Note { moment, is_decoy, calls: count })
    .sorted_by(note => note.is_decoy)
}

// The ticks at which a male called.
pub fn solo(score: Score, id: MaleId) -> List<Size> {
  score.calls
    .filter(call => call.voice == :male(id) and call.start >= score.oldest * period)
    .map(call => call.start)
}

// An SVG path, in which x counts columns from the `oldest` round, and y runs from 0 where every
// call had room to 100 where none did. Each stretch begins with a dot, so that one round alone
// shows.
pub fn line(shares: [Share], oldest: Size) -> Text {
  var path = "", is_joined = false
  for share in shares {
    if share.frog_calls > 0 {
      point = "{share.round - oldest}.5 {100 - share.with_room * 100 / share.frog_calls}"
      path.add(if is_joined { "L{point}" } else { "M{point}h0" })
    }

    is_joined = share.frog_calls > 0
  }

  path
}

pub fn how_long_ago(score: Score, round: Size) -> Text {
  seconds = (score.now - round * period) / ticks_per_second
  if seconds == 0 { "A moment ago" } else { "{seconds.with_noun("second", "seconds")} ago" }
}

pub fn caption(score: Score, round: Size) -> Text {
  share = score.share(round)
  calls = if share.frog_calls == 0 {
    "no frog calls"
  } else {
    "{share.frog_calls.with_noun("frog call", "frog calls")}, {share.with_room} had room"
  }

  "{how_long_ago(score, round)}: {calls}{comparison(score, round)}.{account(score.deeds_in(round))}"
}

// Only final counts are compared. Those that the score kept of the abandoned night all are.
fn comparison(score: Score, round: Size) -> Text {
  if not score.is_final(round) { return "" }
  before = score.abandoned.first_where(share => share.round == round) else return ""
  if before.frog_calls == 0 { "" } else { " (was {before.with_room} of {before.frog_calls})" }
}

// A sentence to follow the counts, if the viewer did anything.
fn account(deeds: [Deed]) -> Text {
  var phrases = List<Text>()
  dropped = deeds.count(deed => deed is :dropped(_))
  wound = deeds.count(deed => deed is :wound(_))
  took_out = deeds.count(deed => deed is :took_out(_))
  if dropped > 0 { phrases.push("dropped {decoys(dropped)}") }
  if wound > 0 { phrases.push("wound {decoys(wound)}") }
  if took_out > 0 { phrases.push("took out {decoys(took_out)}") }
  if deeds.has(:dragged_decoy) { phrases.push("dragged a decoy") }
  if deeds.has(:dragged_pad) { phrases.push("dragged a pad") }
  if deeds.has(:stirred) { phrases.push("stirred an eddy") }
  if deeds.last_where(deed => deed is :tracked(_)) is some(:tracked(count)) {
    phrases.push("chose {count.with_noun("neighbor", "neighbors")}")
  }

  last = phrases.pop() else return ""
  if phrases.is_empty() { " You {last}." } else { " You {phrases.join(", ")} and {last}." }
}

fn decoys(count: Size) -> Text {
  if count == 1 { "a decoy" } else { "{count} decoys" }
}
