// A referee, who watches a whole pond and keeps his own record of the calls. He works out who's
// loudest and where the gaps are for himself, so he shares no sums with the code that he checks.
import shading { Vec2 }
import ../rules/roster { Call, Spot }
import ./females { Female }
import ./habitat { spot_of }
import ./males { Male }
import ./pond { Pond }
import ./shore

// How often he has seen each thing, so that a test can tell that it came up.
pub data Seen {
  aims: Int = 0,
  newcomers: Int = 0,
  tracked_decoys: Int = 0,
  late_neighbors: Int = 0,
  bearings: Int = 0,
  clutches: Int = 0,
  hops: Int = 0,
}

// `plans` has the tick that each caller chose for his next call, as he landed or made his last.
// `colors` has the color that each male wore when a female last took him. A silent one wears none.
pub data Referee {
  log: List<Call>,
  plans: List<Int>,
  colors: Map<Int, Int?> = Map(),
  seen: Seen = Seen {},
}

pub fn Referee.new(pond: Pond) -> Referee {
  Referee {
    log: pond.habitat.air,
    plans: pond.males.map(male => (male.song.listens_at else 0) + 12),
  }
}

// Moves the pond on by a tick, and checks what everyone did.
pub fn Referee.step(edit self, edit pond: Pond) {
  (males, females) = (copy pond.males, copy pond.females)
  pond.step()
  now = pond.habitat.now
  calls = pond.habitat.air.filter(call => call.start == now)
  @log.retain(call => now - call.start <= 132)

  // The decoys take their turns first, and then the males in order. Each hears those before him.
  for decoy in pond.decoys {
    call = calls.first_where(call => call.voice == :decoy(decoy.id))
    expect call?.at == (if now % 120 == decoy.phase { spot_of(decoy.at) } else { none })
    if call is some(made) { @log.push(made) }
  }

  for id, male in pond.males {
    call = calls.first_where(call => call.voice == :male(id))
    @check_timing(males[id], male, call is not none, pond)
    @check_fatherhood(males[id], male, pond)
    @check_hop(males, male, pond)
    if male.body.footing is :leaf {
      expect callers_under(male.body.at, pond).all(other => other == id)
    }

    if call is some(made) {
      expect made.at == spot_of(male.body.at) and made.power == male.song.power
      @log.push(made)
    }
  }

  expect @log.count(call => call.start == now) == calls.size
  for female in pond.females {
    if female.body.footing is :leaf { expect callers_under(female.body.at, pond).is_empty() }
    before = females.first_where(other => other.arrived == female.arrived) else continue
    @check_bearing(before, female, now)
  }
}

fn strength(call: Call, ear: Spot) -> Int {
  1 + 1_000_000 * call.power / ((call.at.x - ear.x).pow(2) + (call.at.y - ear.y).pow(2) + 900)
}

// ## Males

fn Referee.check_timing(edit self, before: Male, male: Male, has_called: Bool, pond: Pond) {
  now = pond.habitat.now
  (was, phase, plan) = (before.song.due % 120, male.song.due % 120, copy @plans[male.id])
  if before.role is :moving and male.role is :calling {
    perch = pond.habitat.roster.pad_of(male.id) else panic("a caller holds a pad")
    @seen.newcomers += 1
    expect @fair_aims(male, pond.habitat.pads[perch].at, pond).has(phase)
    @plans[male.id] = male.song.due
  } else if before.role is :calling and now == plan - 12 {
    @seen.aims += 1
    expect @fair_aims(male, male.body.at, pond)
      .any(aim => apart(phase, aim) <= max(apart(was, aim) - 7, 0))
  } else if before.role is :calling {
    expect phase == was
  }

  // Every call comes at the moment that he chose, at most 24 ticks after he listened.
  expect has_called == (before.role is :calling and now >= plan - 12 and now % 120 == phase)
  if before.role is :calling { expect now <= plan + 12 }
  if has_called { @plans[male.id] = now + 120 }
}

fn apart(a: Int, b: Int) -> Int { min((a - b).floor_mod(120), (b - a).floor_mod(120)) }

// Every moment in the middle third of a longest gap among his loudest neighbors.
fn Referee.fair_aims(edit self, male: Male, at: Vec2, pond: Pond) -> List<Int> {
  var latest = List<Call>()
  for call in @log {
    latest.retain(other => other.voice != call.voice)
    if call.voice != :male(male.id) { latest.push(call) }
  }

  latest.sort_by(call => -strength(call, spot_of(at)))
  tracked = latest[..min(latest.size, pond.habitat.attention)]
  @seen.tracked_decoys += tracked.count(call => call.voice is :decoy(_))
  @seen.late_neighbors += tracked.count(call => pond.habitat.now - call.start > 120)

  moments = tracked.map(call => call.start % 120).sorted()
  ends = moments[min(moments.size, 1)..] + moments[..min(moments.size, 1)].map(first => first + 120)
  gaps = List.filled_by(moments.size, k => (moments[k], ends[k] - moments[k]))
  longest = gaps.map(((_, length)) => length).max() else return [male.song.due % 120]
  var aims = List<Int>()
  for (start, length) in gaps {
    if length < longest { continue }
    for offset in length / 3..=length - length / 3 { aims.push((start + offset) % 120) }
  }

  aims
}

// Who's calling from a pad that covers this place.
fn callers_under(at: Vec2, pond: Pond) -> List<Int> {
  pond.males.filter_map(male => {
    pad = pond.habitat.pads[try pond.habitat.roster.pad_of(male.id)]
    if male.role is :calling and (pad.at - at).length() < pad.radius { Int(male.id) } else { none }
  })
}

// A male on his way aims neither at the bank nor at a pad where somebody was already calling.
fn Referee.check_hop(edit self, before: [Male], male: Male, pond: Pond) {
  :air(leap) = male.body.footing else return
  if male.role is not :moving or leap.ticks > 0 { return }
  @seen.hops += 1
  expect shore.depth(leap.to) > 0
  expect callers_under(leap.to, pond).all(id => before[id].role is not :calling)
}

// When a female lets him go, she has just laid eggs of the color that he wore when she took him.
fn Referee.check_fatherhood(edit self, before: Male, male: Male, pond: Pond) {
  if before.role is not :clasping and male.role is :clasping {
    @colors[male.id] = if before.role is :waiting(_) { none } else { male.song.due % 120 }
  } else if before.role is :clasping and male.role is not :clasping {
    color = copy @colors.get(male.id) else panic("he was seen to be taken")
    @seen.clutches += 1
    expect pond.young.count(egg => egg.laid == pond.habitat.now and egg.phase == color) >= 11
  }
}

// ## Females

fn Referee.check_bearing(edit self, before: Female, female: Female, now: Size) {
  // She may have come down from her first leap at this very tick.
  ear = spot_of(if before.body.footing is :air(leap) { leap.to } else { before.body.at })
  ended = @log.filter(call => call.start + 16 == now)
  clear = ended.filter(call => @stands_clear(call, ear))
  if female.ear.bearing?.call is some(call) and before.ear.bearing?.call != call {
    @seen.bearings += 1
    expect clear.has(call)
  }

  is_lost = before.errand is :seeking and before.ear.bearing is none
  if is_lost and female.body.footing is :water {
    wanted = clear.filter(
      call => strength(call, ear) >= 400 and not before.ear.passed_over.has(call.voice)
    )
    expect female.ear.bearing?.call == wanted.first()
  }
}

fn Referee.stands_clear(self, call: Call, ear: Spot) -> Bool {
  rivals = @log.filter(other => other != call and (other.start - call.start).abs() < 16)
  rivals.all(other => strength(call, ear) >= 2 * strength(other, ear))
}
