import ../rules/helpers as rules_helpers { frog_call }
import ./helpers { empty_water }

// Plays the calls to an ear in the middle of an empty pond, up to a tick.
fn hear(edit ear: Ear, calls: [Call], from: Size, to: Size) {
  var habitat = empty_water()
  for _ in 0..from { habitat.step() }
  while habitat.now < to {
    habitat.step()
    for call in calls {
      if call.start == habitat.now { habitat.sound(call) }
    }

    ear.listen(Spot { x: 0, y: 0 }, habitat)
  }
}

// A call from `x` tenths of a unit away, whose voice is also numbered `x`.
fn call_from(x: roster.Coordinate, start: Size) -> Call {
  Call.of_decoy(x, start, Spot { x, y: 0 }, 100)
}

fn followed_after(calls: [Call], ticks: Size = 100) -> Voice? {
  var ear = Ear()
  hear(edit ear, calls, 0, ticks)
  ear.bearing?.call.voice
}

test "she follows the louder of two clear calls, whichever comes first" {
  expect followed_after([call_from(100, 10), call_from(-200, 50)]) == Voice.decoy(100)
  expect followed_after([call_from(100, 50), call_from(-200, 10)]) == Voice.decoy(100)
}

test "she follows a far call that's clear, and not two near ones that collide" {
  calls = [call_from(100, 10), call_from(-110, 25), call_from(300, 70)]
  expect followed_after(calls) == Voice.decoy(300)
}

test "a decoy can drown a frog's call, and a frog a decoy's" {
  frog = frog_call(0, 10, -100)
  expect followed_after([frog]) == Voice.male(0)
  expect followed_after([frog, call_from(100, each(1, 10, 25))]) is none
}

test "she takes no bearing until a call is over, since another may yet drown it" {
  expect followed_after([call_from(100, 10)], ticks: 25) is none
  expect followed_after([call_from(100, 10)], ticks: 26) is not none
}

test "she loses her bearing when her caller is drowned out" {
  var ear = Ear()
  hear(edit ear, [call_from(100, 10), call_from(100, 130), call_from(-100, 125)], 0, 146)
  expect ear.bearing is none and ear.muddled_at == 146
}

test "she forgets a caller who falls silent, and doesn't notice one who's very far" {
  expect followed_after([call_from(100, 10)], ticks: 160) is none
  expect followed_after([call_from(600, 10)]) is none
}

test "she ignores a caller whom she has turned down, though he can still drown another" {
  var ear = Ear()
  hear(edit ear, [call_from(100, 10)], 0, 100)
  ear.pass_over()
  hear(edit ear, [call_from(100, 130), call_from(200, 135), call_from(-300, 170)], 100, 200)
  expect ear.bearing?.call.voice == Voice.decoy(-300)
}

test "she keeps her bearing while she waits for a call that's as late as it can be" {
  for ticks in 26..=158 {
    calls = [call_from(100, 10), call_from(100, 142)]
    expect followed_after(calls, ticks: ticks) == Voice.decoy(100)
  }
}

// She has turned down the near voice, whose next call begins just as she judges the far one.
test "a call still drowns another after its own voice has called again" {
  calls = [call_from(100, 10), call_from(-200, 25), call_from(100, 41)]
  var ear = Ear()
  hear(edit ear, calls[..1], 0, 26)
  ear.pass_over()
  hear(edit ear, calls, 0, 41)
  expect ear.bearing is none and ear.muddled_at == 41
}

test "two calls of one voice are each judged, and collide if they overlap" {
  for start in 11..=42 {
    calls = [call_from(100, 10), call_from(100, start)]
    expect (followed_after(calls, ticks: 26) is not none) == (start >= 26)
    expect (followed_after(calls) is not none) == (start >= 26)
  }
}
