import shading { vec2 }
import ../pond/helpers { run_until }

fn caption_at(place: Vec2, pond: Pond) -> Text { Subject.at(place, pond)?.caption(pond) else "" }

test "open water is no subject, until there's a decoy in it" {
  var pond = Pond(1)
  expect Subject.at(vec2(-24, 0), pond) is none
  pond.drop_decoy(vec2(-24, 0))
  expect caption_at(vec2(-23, 1), pond).starts_with("A decoy")
}

test "a male's caption gives his own reserve, and only a caller listens" {
  pond = Pond(1)
  silent = pond.males.first_where(male => male.role is :waiting(_)) else panic("some begin silent")
  reserves = pond.habitat.roster.accounts.map(account => account.reserve)
  expect caption_at(pond.males[3].body.at, pond).ends_with("He has {reserves[3]} calls left.")
  expect caption_at(silent.body.at, pond).ends_with("He has saved up {reserves[silent.id]} calls.")
  expect Subject.male(pond.males[3]).listening(pond)?.tracked.size == 2
  expect Subject.male(silent).listening(pond) is none
}

test "a female's caption says whether she has a bearing" {
  var pond = Pond(1)
  expect run_until(
    edit pond,
    20,
    now => now.females[0].errand is :seeking and now.females[0].ear.bearing is none,
  )
  expect caption_at(pond.females[0].body.at, pond).starts_with("She's waiting")
  expect run_until(
    edit pond,
    20,
    now => now.females[0].errand is :seeking and now.females[0].ear.bearing is not none,
  )
  expect caption_at(pond.females[0].body.at, pond).starts_with("She's swimming")
}
