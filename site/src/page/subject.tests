import shading { vec2 }
import ../pond/helpers { open_water, run_until, steady_caller_in }
import ../pond/pads
import ../pond/shore

fn caption_at(place: Vec2, pond: Pond) -> Text { Subject.at(place, pond)?.caption(pond) else "" }

test "open water is no subject, until there's a decoy in it" {
  var pond = Pond(1)
  expect Subject.at(open_water, pond) is none
  pond.drop_decoy(open_water)
  expect caption_at(open_water + 1, pond).starts_with("A decoy")
}

test "a male's caption gives his own reserve, and only a caller listens" {
  pond = Pond(1)
  silent = pond.males.first_where(male => male.role is :waiting(_)) else panic("some begin silent")

  // He isn't the first male, so that a mix-up of numbers would show.
  caller = pond.males[3]
  reserves = pond.habitat.roster.accounts.map(account => account.reserve)
  expect caption_at(caller.body.at, pond).ends_with("He has {reserves[caller.id]} calls left.")
  expect caption_at(silent.body.at, pond).ends_with("He has saved up {reserves[silent.id]} calls.")
  expect Subject.male(caller).listening(pond)?.tracked.size == 2
  expect Subject.male(silent).listening(pond) is none
}

test "a passing male's caption says whether he's hopping or swimming" {
  pond = Pond(1)
  var habitat = copy pond.habitat, male = steady_caller_in(pond)
  male.role = :moving
  expect of_male(male, pond) == "He's hopping to a free pad."
  male.body.swim_toward(male.body.mouth(), 0, 0.15, edit habitat)
  expect of_male(male, pond) == "He's swimming to a free pad."
}

test "a female's caption says whether she has a bearing" {
  var pond = Pond(1)
  expect run_until(
    edit pond,
    20,
    now => now.females[0].errand is :seeking and now.females[0].ear.bearing is none,
  )
  expect caption_at(pond.females[0].body.at, pond).starts_with("She's waiting")
  expect run_until(
    edit pond,
    20,
    now => now.females[0].errand is :seeking and now.females[0].ear.bearing is not none,
  )
  expect caption_at(pond.females[0].body.at, pond).starts_with("She's swimming")
}

// The press is up to eight units from some frog, and the frogs move on while it lasts.
test "a tap drops a decoy just where pointing finds no frog" (
  seed: u8,
  taps: List<(u8, i8, i8, u8)>,
) {
  set_time_limit(2m)
  var pond = Pond(seed)
  for (which, x, y, ticks) in taps[..min(taps.size, 12)] {
    for _ in 0..ticks / 4 { pond.step() }
    bodies = pond.females.map(female => female.body) + pond.males.map(male => male.body)
    swimmers = bodies.filter(body => body.footing is not :leaf)
    at = swimmers[Int(which) % swimmers.size].at + vec2(F32(x % 32), F32(y % 32)) * 0.18
    is_on_frog = Subject.at(at, pond) is some(:male(_) | :female(_))
    is_in_water = shore.depth(at) > 0 and pads.room_at(at, pond.habitat.pads) >= 0.5
    touched = pond.decoys.last_where(decoy => (decoy.at - at).length() < 4.2)?.id
    before = pond.decoys.map(decoy => decoy.id)
    if touched is none {
      expect is_on_frog == bodies.any(body => (body.at - at).length() < 4.2)
    }

    pond.press(at)
    for _ in 0..ticks % 20 { pond.step() }
    pond.release()
    after = pond.decoys.map(decoy => decoy.id)
    if touched is none and is_in_water and not is_on_frog {
      expect after.count(id => not before.has(id)) == 1
    } else {
      expect after == before.filter(id => id != touched)
    }
  }
}
