// The rules are proved of the roster. These check that the whole pond really goes by it, whatever
// the viewer does.
import shading { vec2 }
import ./habitat { place_of }

// A place is in units, so some are far up the bank.
type Gesture =
  | press(x: i8, y: i8)
  | press_pad(roster.PadId)
  | move(x: i8, y: i8)
  | release
  | pester
  | clear
  | track(Attention)

fn make(edit pond: Pond, gesture: Gesture) {
  match gesture {
    :press(x, y) => pond.press(vec2(F32(x), F32(y)))
    :press_pad(id) => pond.press(copy pond.habitat.pads[id].at)
    :move(x, y) => pond.move_hand(vec2(F32(x), F32(y)))
    :release => pond.release()
    :pester => pond.pester_best_singer()
    :clear => pond.clear_decoys()
    :track(count) => pond.set_attention(count)
  }
}

fn run_and_check(edit pond: Pond, ticks: Int) {
  for _ in 0..ticks {
    (before, flies) = (copy pond.habitat.roster, copy pond.fireflies)
    pond.step()
    check_calls(pond, before, meals(flies, pond))
  }

  expect pond.habitat.pads.all(pad => shore.depth(pad.at) > 3)
  expect pond.decoys.all(decoy => shore.depth(decoy.at) > 3)
  expect pond.males.all(male => shore.depth(male.body.at) > -3)
  expect pond.females.all(female => female.body.at.is_finite())
}

// Who has swallowed a firefly at this tick. It was on his tongue, and a new one has its place.
fn meals(before: [Firefly], pond: Pond) -> List<roster.MaleId> {
  var eaters = List<roster.MaleId>()
  for k, fly in pond.fireflies {
    if fly.born == pond.habitat.now {
      eaters.push(before[k].caught?.by else panic("a firefly vanished"))
    } else if before[k].caught is not none {
      expect fly.caught == before[k].caught
    } else if fly.caught is some(caught) {
      hunter = pond.males[caught.by]
      expect (hunter.body.at - fly.at).length() < 8 and hunter.role is :waiting(_) | :clasping
    }
  }

  eaters
}

// Each colored ripple is from a decoy, or from a male who sits on his own pad and has paid for it.
// A reserve changes in no other way, except by a meal.
fn check_calls(pond: Pond, before: roster.Roster, eaters: [roster.MaleId]) {
  habitat = pond.habitat
  calls = habitat.air.filter(call => call.start == habitat.now)
  expect habitat.ripples.count(ripple => ripple.born == habitat.now and ripple.phase is not none)
    == calls.size

  for male in pond.males {
    spent = before.reserve_of(male.id) - habitat.roster.reserve_of(male.id)
    expect (habitat.roster.pad_of(male.id) is not none) == (male.role is :calling | :moving)
    if calls.first_where(call => call.voice == :male(male.id)) is some(call) {
      // A female may have taken him off it since, later in the same tick.
      perch = before.pad_of(male.id) else panic("he called without a pad")
      expect spent == 1 and (place_of(call.at) - habitat.pads[perch].at).length() < 1.1
    } else if eaters.has(male.id) {
      expect -spent == min(12, 60 - before.reserve_of(male.id))
    } else {
      expect spent == 0
    }
  }
}

test "any gestures leave the pond in order" (steps: List<(Gesture, u8)>) {
  set_time_limit(4m)
  var pond = Pond(1)
  for (gesture, ticks) in steps[..min(steps.size, 8)] {
    make(edit pond, gesture)
    run_and_check(edit pond, ticks)
  }
}

test "the chorus survives five minutes of heaped pads and decoys, and then recovers" {
  set_time_limit(4m)
  var pond = Pond(each(1, 2))
  for k in 0..30 {
    pond.pester_best_singer()
    pond.press(vec2(F32(k % 5) * 30 - 60, F32(k % 3) * 25 - 25))
    run_and_check(edit pond, 600)
    pond.release()
    expect pond.males.any(male => male.role is :calling)
  }

  pond.clear_decoys()
  run_and_check(edit pond, 90 * 60)
  expect pond.males.count(male => male.role is :calling) >= 10
}
