// These check that the whole pond goes by the rules, whatever the viewer does. They cover what the
// claims can't, such as where each frog is when he calls or listens.
import shading { vec2 }
import ./habitat { place_of }
import ./helpers { run_until }
import ./referee { Referee }
import ./teams
import ./pads

// A place is in units, so some are far up the bank.
type Gesture =
  | press(x: i8, y: i8)
  | press_pad(roster.PadId)
  | press_decoy(u8)
  | move(x: i8, y: i8)
  | release
  | tap(x: i8, y: i8)
  | pester
  | clear
  | track(Attention)

fn make(edit pond: Pond, gesture: Gesture) {
  match gesture {
    :press(x, y) => pond.press(vec2(F32(x), F32(y)))
    :press_pad(id) => pond.press(copy pond.habitat.pads[id].at)
    :press_decoy(which) => if not pond.decoys.is_empty() {
      pond.press(copy pond.decoys[Int(which) % pond.decoys.size].at)
    }
    :move(x, y) => pond.move_hand(vec2(F32(x), F32(y)))
    :release => pond.release()
    :tap(x, y) => {
      pond.press(vec2(F32(x), F32(y)))
      pond.release()
    }
    :pester => pond.pester_best_singer()
    :clear => pond.clear_decoys()
    :track(count) => pond.set_attention(count)
  }
}

fn run_and_check(edit pond: Pond, edit referee: Referee, ticks: Int) {
  for _ in 0..ticks {
    (before, flies) = (copy pond.habitat.roster, copy pond.fireflies)
    referee.step(edit pond)
    check_calls(pond, before, meals(flies, pond))
  }

  expect pond.habitat.pads.all(pad => shore.depth(pad.at) > 3)
  expect pond.decoys.all(decoy => shore.depth(decoy.at) > 3)
  expect pond.males.all(male => shore.depth(male.body.at) > -3)
  expect pond.females.all(female => female.body.at.is_finite())
}

// Who has swallowed a firefly at this tick. It was on his tongue, and a new one has its place.
fn meals(before: [Firefly], pond: Pond) -> List<roster.MaleId> {
  var eaters = List<roster.MaleId>()
  for k, fly in pond.fireflies {
    if fly.born == pond.habitat.now {
      eaters.push(before[k].caught?.by else panic("a firefly vanished"))
    } else if before[k].caught is not none {
      expect fly.caught == before[k].caught
    } else if fly.caught is some(caught) {
      hunter = pond.males[caught.by]
      expect (hunter.body.at - fly.at).length() < 8 and hunter.role is :waiting(_) | :clasping
    }
  }

  eaters
}

// Each colored ripple is from a decoy, or from a male who sits on his own pad and has paid for it.
// A reserve changes in no other way, except by a meal.
fn check_calls(pond: Pond, before: roster.Roster, eaters: [roster.MaleId]) {
  habitat = pond.habitat
  calls = habitat.air.filter(call => call.start == habitat.now)
  expect habitat.ripples.count(ripple => ripple.born == habitat.now and ripple.phase is not none)
    == calls.size

  for male in pond.males {
    spent = before.reserve_of(male.id) - habitat.roster.reserve_of(male.id)
    expect (habitat.roster.pad_of(male.id) is not none) == (male.role is :calling | :moving)
    if calls.first_where(call => call.voice == :male(male.id)) is some(call) {
      // A female may have taken him off it since, later in the same tick.
      perch = before.pad_of(male.id) else panic("he called without a pad")
      expect spent == 1 and (place_of(call.at) - habitat.pads[perch].at).length() < 1.1
    } else if eaters.has(male.id) {
      expect -spent == min(12, 60 - before.reserve_of(male.id))
    } else {
      expect spent == 0
    }
  }
}

test "any gestures leave the pond in order" (seed: u8, steps: List<(Gesture, u8)>) {
  set_time_limit(4m)
  var pond = Pond(seed), referee = Referee(pond)
  for (gesture, ticks) in steps[..min(steps.size, 8)] {
    make(edit pond, gesture)
    run_and_check(edit pond, edit referee, ticks)
  }
}

test "the chorus survives five minutes of heaped pads and decoys, and then recovers" {
  set_time_limit(4m)
  var pond = Pond(each(1, 2)), referee = Referee(pond)
  for k in 0..30 {
    pond.pester_best_singer()
    pond.press(vec2(F32(k % 5) * 30 - 60, F32(k % 3) * 25 - 25))
    run_and_check(edit pond, edit referee, 600)
    pond.release()
    expect pond.males.any(male => male.role is :calling)
  }

  pond.clear_decoys()
  run_and_check(edit pond, edit referee, 90 * 60)
  expect pond.males.count(male => male.role is :calling) >= 10
}

// Generated gestures are soon over, so this makes sure that the referee has plenty to judge.
test "in a changing pond, frogs aim by their loudest neighbors, late ones and decoys included" {
  set_time_limit(4m)
  attention = each(1..=4)
  var pond = Pond(attention + 2), referee = Referee(pond)
  pond.set_attention(attention)
  for k in 0..60 {
    make(edit pond, if k % 7 == 6 { :clear } else { :pester })
    make(edit pond, :press_pad(k % roster.pad_count))
    make(edit pond, :move(i8(k % 20 * 6 - 60), i8(k % 3 * 20 - 20)))
    run_and_check(edit pond, edit referee, 307)
  }

  seen = referee.seen
  expect seen.aims > 400 and seen.newcomers > 20 and seen.bearings > 40 and seen.hops > 40
  expect seen.tracked_decoys > 100 and seen.late_neighbors > 5 and seen.clutches > 5
}

// Each decoy is wound twice running, and `hurried` counts those that are let go in mid-call.
test "however often decoys are wound, frogs aim by them and females follow no drowned call" {
  set_time_limit(4m)
  attention = each(1..=4)
  var pond = Pond(attention), referee = Referee(pond), hurried = 0
  pond.set_attention(attention)
  for k in 0..400 {
    if k % 20 == 0 { make(edit pond, :pester) }
    make(edit pond, :press_decoy(u8(k / 2)))
    run_and_check(edit pond, edit referee, 20 + k % 23)
    if pond.winding()?.last_call is some(start) and pond.habitat.now - start < 15 { hurried += 1 }
    make(edit pond, :release)
  }

  seen = referee.seen
  expect hurried > 20 and seen.tracked_decoys > 100 and seen.bearings > 40
}

// Four callers in five belong to one of a few teams.
fn has_teams(pond: Pond) -> Bool {
  phases = pond.males.filter(male => male.role is :calling).map(male => male.song.phase())
  found = teams.find(phases)
  2 <= found.size <= 4 and found.sum(team => team.size) * 5 >= phases.size * 4
}

test "in ten minutes of the first pond, no frog sits on a pad where another is calling" {
  set_time_limit(4m)
  var pond = Pond(1), sightings = 0, departures = 0, in_teams = 0
  is_pestered = each(false, true)
  for tick in 0..600 * 60 {
    if is_pestered and tick % 600 == 0 { pond.pester_best_singer() }
    callers = pond.males.filter(male => male.role is :calling).map(male => male.id)
    pond.step()
    departures += callers.count(id => pond.males[id].role is :moving)
    if tick % 600 == 599 and has_teams(pond) { in_teams += 1 }
    sitters = pond.males.filter(male => male.body.footing is :leaf)
    for caller in pond.males.filter(male => male.role is :calling) {
      pad = pond.habitat.pads[pond.habitat.roster.pad_of(caller.id) else panic("he holds one")]
      sightings += sitters.count(
        male => male.id != caller.id and (male.body.at - pad.at).length() < pad.radius
      )
    }
  }

  expect sightings == 0

  // Males still hop away from a din, and there are teams at two looks in three.
  if is_pestered { expect departures >= 60 }
  expect in_teams >= 40
}

// Where a passing male who has just taken off will come down, if that's in open water.
fn open_landing(male: Male, pond: Pond) -> Vec2? {
  :air(leap) = male.body.footing else return none
  is_open = pads.room_at(leap.to, pond.habitat.pads) > 1 and shore.depth(leap.to) > 5
  if male.role is :moving and leap.ticks == 0 and is_open { leap.to } else { none }
}

test "a male who comes down on a caller's dragged pad slips into the water, and goes on" {
  var pond = Pond(each(1..=5))
  expect run_until(
    edit pond,
    120,
    now => now.males.any(male => open_landing(male, now) is not none),
  )
  passer = copy pond.males.first_where(male => open_landing(male, pond) is not none)
    else panic("one was found")
  landing = open_landing(passer, pond) else panic("he's in the air")
  caller = copy pond.males
      .filter(male => male.role is :calling and pond.habitat.roster.reserve_of(male.id) > 20)
      .min_by(male => (male.body.at - landing).length())
    else panic("someone is calling")
  (perch, goal) = (pond.habitat.roster.pad_of(caller.id), pond.habitat.roster.pad_of(passer.id))

  var referee = Referee(pond)
  pond.press(caller.body.at)
  pond.move_hand(landing)
  run_and_check(edit pond, edit referee, 30)
  pond.release()
  expect (pond.males[caller.id].body.at - pond.males[passer.id].body.at).length() < 3
  expect pond.males[passer.id].body.footing is :water
  expect pond.males[caller.id].role is :calling and pond.habitat.roster.pad_of(caller.id) == perch

  expect run_until(edit pond, 15, now => now.males[passer.id].role is :calling)
  expect pond.habitat.roster.pad_of(passer.id) == goal
}

test "a pad that's jerked into another doesn't slide under its caller" {
  var pond = Pond(229), referee = Referee(pond)
  for (gesture, ticks) in [(Gesture.press_pad(12), 0), (:move(1, -41), 23), (:move(-29, -35), 1)] {
    make(edit pond, gesture)
    run_and_check(edit pond, edit referee, ticks)
  }
}

// Each pad is aimed a little beyond another, so that it also pins some against the bank.
test "however pads are rammed into each other, no two frogs share a caller's pad" (
  seed: u8,
  rams: List<(roster.PadId, roster.PadId, roster.PadId)>,
) {
  set_time_limit(4m)
  var pond = Pond(seed), referee = Referee(pond)
  for (held, first, second) in rams[..min(rams.size, 8)] {
    make(edit pond, :press_pad(held))
    for target in [first, second] {
      pond.move_hand(pond.habitat.pads[target].at * 1.1)
      run_and_check(edit pond, edit referee, 12)
    }
  }
}
