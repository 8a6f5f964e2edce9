import math { tau }
import shading { Vec2, direction, rgb, vec2 }
import test_tabs { css, open_tab, role, wait }
import ./draw/hues
import ./draw/plants
import ./draw/rings { Ring }
import ./outing { Outing, brightness, glows_like, is_leaf }
import ./pond/brood { Young }
import ./pond/females { Female }
import ./pond/fireflies { Firefly }
import ./pond/habitat { place_of }
import ./pond/helpers { lone_pad, open_water, steady_caller, steady_caller_in }
import ./pond/males { Male }
import ./pond/pads { room_at }
import ./pond/pond { Pond }
import ./pond/shore
import ./pond/teams
import ./rules/beat

with test_tabs

test "the pond is dark blue water, with a moon in it and a leaf at each free pad" {
  set_time_limit(8m)
  var outing = Outing()
  outing.look()

  // Some of these places are under a leaf or a ripple.
  across = List.filled_by(20, k => outing.color_at(vec2(F32(k) * 5 - 50, 24)))
  expect across.count(color => color.r < color.b and brightness(color) < 0.25) >= 8
  expect outing.color_at(vec2(36, -19)).b > 0.6
  for id, pad in outing.twin.habitat.pads {
    if not outing.twin.habitat.roster.is_free(id) { continue }
    expect is_leaf(outing.color_at(pad.at - direction(pad.angle) * 2))
  }
}

test "each caller's back, and the crest of his ripple, have the color of his moment" {
  set_time_limit(8m)
  var outing = Outing()
  outing.look()
  habitat = outing.twin.habitat
  for male in outing.twin.males.filter(male => male.role is :calling) {
    if outing.twin.fireflies.any(fly => (fly.at - male.body.at).length() < 2) { continue }
    expect glows_like(outing.color_at(male.body.at), hues.of_phase(male.song.phase()))
  }

  fresh = habitat.ripples.filter(
    ripple => ripple.phase is not none and 25 < habitat.now - ripple.born < 50
  )
  expect fresh.size >= 2
  for ripple in fresh {
    radius = Ring.of(ripple, habitat.now).radius
    crest = List
      .filled_by(12, k => ripple.at + direction(F32(k) * 0.52) * radius)
      .filter(at => room_at(at, habitat.pads) > 1 and shore.depth(at) > 2)
    hue = hues.of_phase(beat.phase_of(ripple.born))
    expect crest.count(at => glows_like(outing.color_at(at), hue)) * 2 > crest.size
  }
}

fn in_mid_call(pond: Pond) -> Male? {
  pond.males.first_where(
    male => male.song.last_call is some(start) and 2 < pond.habitat.now - start < 14
  )
}

test "a caller's sacs swell while he calls, and not between calls" {
  set_time_limit(8m)
  var outing = Outing()
  outing.look_when(pond => in_mid_call(pond) is not none)
  male = copy in_mid_call(outing.twin) else panic("one was found")
  cheek = male.body.at + vec2(1.2, 2).rotate(direction(male.body.heading))
  expect brightness(outing.color_at(cheek)) > 0.85
  outing.pass_frames(3)
  outing.look()
  expect brightness(outing.color_at(cheek)) < 0.7
}

fn necks_in_the_open(pond: Pond) -> List<Vec2> {
  pond.males
    .filter(male => male.body.footing is :water)
    .map(male => male.body.at + direction(male.body.heading) * 1.2)
    .filter(at => room_at(at, pond.habitat.pads) > 1.5)
}

// The tongue is at its full length.
fn is_on_tongue(fly: Firefly, pond: Pond) -> Bool {
  fly.caught is some(caught) and 4 <= pond.habitat.now - caught.tick <= 5
}

test "a silent male shows in the water, and catches a firefly with his tongue" {
  set_time_limit(8m)
  var outing = Outing()
  outing.look_when(pond => necks_in_the_open(pond).size >= 4)
  for at in necks_in_the_open(outing.twin) {
    color = outing.color_at(at)
    expect color.g > 0.25 and color.g > color.b
  }

  outing.look_when(pond => pond.fireflies.any(fly => is_on_tongue(fly, pond)))
  twin = outing.twin
  fly = twin.fireflies.first_where(fly => is_on_tongue(fly, twin)) else panic("one was caught")
  mouth = twin.males[fly.caught?.by else 0].body.mouth()
  expect glows_like(outing.color_at(fly.at.mix(mouth, 0.6)), rgb(1, 0.2, 0.3))
  expect outing.color_at(fly.at).g > 0.85
}

// A female who's out in the open, and well short of the call that she steers by.
fn on_her_way(pond: Pond) -> Female? {
  pond.females.first_where(female => {
    call = female.ear.bearing?.call else return false
    female.errand is :seeking
      and room_at(female.body.at, pond.habitat.pads) > 3
      and (place_of(call.at) - female.body.at).length() > 14
  })
}

fn just_muddled(pond: Pond) -> Female? {
  pond.females.first_where(
    female => female.ear.muddled_at is some(tick) and pond.habitat.now - tick < 30
  )
}

test "a female is pale, with a dotted line to her caller, or sparks if she can't make one out" {
  set_time_limit(8m)
  var outing = Outing()
  outing.look_when(pond => on_her_way(pond) is not none)
  female = on_her_way(outing.twin) else panic("one was found")
  back = outing.color_at(female.body.at)
  expect back.r > back.g > 0.5

  call = copy female.ear.bearing?.call else panic("she has a bearing")
  way = (place_of(call.at) - female.body.at).normalize_or_zero()
  line = List.filled_by(14, k => outing.color_at(female.body.at + way * (5 + F32(k) * 0.25)))
  expect 4 <= line.count(color => glows_like(color, hues.of_phase(beat.phase_of(call.start)))) <= 11

  outing.look_when(pond => just_muddled(pond) is not none)
  muddled = just_muddled(outing.twin) else panic("one was found")
  head = muddled.body.at + direction(muddled.body.heading) * 1.4
  circle = List.filled_by(18, k => outing.color_at(head + direction(F32(k) * 0.07) * 2.7))
  expect circle.any(color => min(color.r, min(color.g, color.b)) > 0.8)
}

// One that's this many seconds old, with no pad or frog over it.
fn young_in_the_open(pond: Pond, seconds: Int) -> Young? {
  habitat = pond.habitat
  pond.young.first_where(young => {
    young.phase is not none
      and (habitat.now - young.laid) / 60 == seconds
      and room_at(young.at, habitat.pads) > 2
      and habitat.swimmers.all(at => (at - young.at).length() > 7)
  })
}

test "eggs and tadpoles glow in their father's color" {
  set_time_limit(8m)
  var outing = Outing()
  for seconds in [10, 22] {
    outing.look_when(pond => young_in_the_open(pond, seconds) is not none)
    young = young_in_the_open(outing.twin, seconds) else panic("one was found")
    expect glows_like(outing.color_at(young.at), hues.of_phase(young.phase else 0))
  }
}

test "a tap on the water puts a decoy there, with a brass key, in a red and white ring" {
  set_time_limit(8m)
  var outing = Outing()
  outing.tap(open_water)
  outing.look()
  decoy = outing.twin.decoys[0]
  ring = List.filled_by(
    8,
    k => outing.color_at(decoy.at + direction(decoy.heading + F32(k) * tau / 8) * 3.65),
  )
  expect (decoy.at - open_water).length() < 1
  expect ring.count(color => color.r > 0.5 and color.g < 0.45) >= 3
  expect ring.count(color => color.r > 0.5 and color.b > 0.5) >= 3
  expect glows_like(outing.color_at(decoy.at), hues.of_phase(decoy.phase))
  expect glows_like(outing.color_at(decoy.at - direction(decoy.heading) * 2.5), rgb(1, 0.7, 0.2))
}

test "a dragged pad moves in the picture, and a press that's held stirs up foam" {
  set_time_limit(8m)
  var outing = Outing()
  pad = copy outing.twin.habitat.pads[lone_pad]
  outing.press(pad.at.map(shading.round))
  outing.point_at(open_water)
  outing.pass_frames(3)
  outing.release()
  outing.look()
  expect is_leaf(outing.color_at(open_water - direction(pad.angle) * 2))
  expect not is_leaf(outing.color_at(pad.at - direction(pad.angle) * 2))

  outing.press(vec2(-12, 21))
  outing.pass_frames(4)
  outing.look()
  outing.expect_foam()
}

test "lilies bloom in the shallows, and sedges hang over the water" {
  set_time_limit(8m)
  var outing = Outing()
  outing.look()
  petals = plants.flowers().filter(petal => petal.color.b >= 1)[..6]
  expect petals.all(petal => brightness(outing.color_at(petal.root + petal.span * 0.7)) > 0.5)

  // The water is blue, so green there can only be a leaf that hangs over it.
  tips = plants.bank()
    .filter(blade => blade.fronds == 0 and blade.curl.abs() < 0.3)
    .map(blade => blade.root + blade.span * 0.6)
    .filter(at => shore.depth(at) > 0.5)
  expect tips.size >= 4
  expect tips.count(at => outing.color_at(at).g > outing.color_at(at).b) * 2 > tips.size
}

// Only then would it show if two of them were swapped.
fn tallies_differ(pond: Pond) -> Bool {
  tally = pond.habitat.tally
  Set.of([tally.singers, tally.silent_males, tally.fooled]).size == 3
}

test "the figures and the dial say what's in the pond" {
  set_time_limit(8m)
  var outing = Outing()
  outing.tap(open_water)
  outing.pass_frames(360)
  outing.look_when(tallies_differ)
  (tab, twin) = (outing.tab, outing.twin)
  callers = twin.males.filter(male => male.role is :calling).map(male => male.song.phase())
  tally = twin.habitat.tally
  expect tab.texts(css(".figures div")) == [
    "Calling {callers.size}",
    "Silent {30 - callers.size}",
    "Females {twin.females.size}",
    "Won by song {tally.singers}",
    "By stealth {tally.silent_males}",
    "Fooled {tally.fooled}",
  ]
  expect tallies_differ(twin)
  expect tab.texts(css(".dial text")) == ["{teams.find(callers).size}", "teams"]
  expect tab.count(css(".dial .caller")) == callers.size + 1

  // A phase is three degrees, clockwise from the top.
  expect tab.attribute(css(".hand"), "transform") == "rotate({twin.habitat.now % 120 * 3})"
  expect outing.has_decoy_dot(twin.decoys[0].phase)
}

test "pointing at a caller shows whom he tracks, the gap that he aims for, and his reserve" {
  set_time_limit(8m)
  var outing = Outing()
  tab = outing.tab
  expect outing.caption().contains("Tap the water") and tab.count(css(".gap")) == 0

  outing.point_at(steady_caller_in(outing.twin).body.at)
  outing.look()
  (habitat, male) = (outing.twin.habitat, steady_caller_in(outing.twin))
  expect outing.caption().contains("He has {habitat.roster.reserve_of(steady_caller)} calls left.")

  tracked = male.song.neighbors(male.body.at, habitat).tracked
  for call in tracked {
    halfway = outing.color_at(male.body.at.mix(place_of(call.at), 0.5))
    expect brightness(halfway) > 0.7 and glows_like(halfway, hues.of_phase(call.start % 120))
  }

  [a, b] = tracked.map(call => call.start % 120).sorted() else panic("he tracks two")
  (start, length) = if b - a > 60 { (a, b - a) } else { (b, 120 - b + a) }
  expect tab.attribute(css(".gap"), "stroke-dasharray") == "{length - 16} 120"
  expect tab.attribute(css(".gap"), "transform") == "rotate({(start + 8) * 3 - 90})"
}

test "the buttons and their keys drop and clear decoys, pause, and go to another pond" {
  set_time_limit(8m)
  outing = Outing()
  tab = outing.tab
  tab.click("Drop a decoy by the best singer")
  tab.press("d")
  expect tab.count(css(".dial .decoy")) == 2
  tab.press("c")
  expect tab.count(css(".dial .decoy")) == 0

  tab.click("Pause")
  paused_at = outing.tick()
  wait(1s)
  expect outing.tick() == paused_at
  tab.click("Play")
  wait(1s)
  expect outing.tick() == paused_at + 60

  tab.click(role(:button, "1"))
  tab.press("n")
  expect outing.tick() == 120 and tab.texts(css("[aria-pressed=true]")) == ["1"]

  // A few frogs who are changing sides can count as a team for a moment, so this reads it often.
  wait(40s)
  counts = List.filled_by(10, _ => {
    wait(2s)
    tab.texts(css(".team-count")).join("")
  })

  expect counts.count(count => count == "2") >= 7

  tab.press("?")
  expect tab.has_text(role(:dialog), "aims for the longest gap")
  tab.click("Back to the pond")
  expect tab.count(role(:dialog)) == 0
}

test "holding P down pauses the pond once" {
  set_time_limit(8m)
  tab = Outing().tab
  tab.key_down("p")
  tab.key_repeat("p")
  tab.key_up("p")
  expect tab.is_visible("Play")
}

// The keys for the commands. The help's is left out, since its dialog takes the keys that follow.
fn command_keys() -> List<Text> { ["d", "c", "m", "p", "n", "1", "2", "3", "4"] }

test "holding any command's key does no more than pressing it" {
  set_time_limit(8m)
  outing = Outing()
  tab = outing.tab
  for key in command_keys() {
    tab.key_down(key)
    wait(1s)
    before = (tab.screen(), tab.count(css(".dial .decoy")), outing.tick())
    tab.key_repeat(key)
    expect (tab.screen(), tab.count(css(".dial .decoy")), outing.tick()) == before
    tab.key_up(key)
    if tab.is_visible("Play") { tab.press("p") }
  }
}

test "a long press isn't taken for a tap because the pond was paused" {
  set_time_limit(8m)
  var outing = Outing()
  outing.press(open_water)
  outing.tab.press("p")
  wait(2s)
  outing.release()
  expect outing.tab.count(css(".dial .decoy")) == 0
}

test "whatever key is pressed during a long press, letting go drops no decoy and takes none out" {
  set_time_limit(8m)
  var outing = Outing()
  tab = outing.tab
  for key in command_keys() {
    for is_on_decoy in [false, true] {
      tab.press("c")
      if is_on_decoy { outing.tap(open_water) }

      outing.press(open_water)
      tab.press(key)
      wait(500ms)
      before = tab.count(css(".dial .decoy"))
      outing.release()
      expect tab.count(css(".dial .decoy")) == before
    }
  }
}

test "the sound is off until it's asked for, and the pond plays on with it" {
  set_time_limit(8m)
  outing = Outing()
  tab = outing.tab
  tab.click("Listen")
  tab.press("d")
  before = outing.tick()
  wait(5s)
  expect outing.tick() == before + 300
  tab.click("Mute")
  expect tab.is_visible("Listen")
}

// One who's at the top of a leap over open water. It's on a slant, so that a frog who was turned
// the wrong way wouldn't look the same.
fn in_mid_leap(pond: Pond) -> Male? {
  pond.males.first_where(male => {
    is_slanting = (male.body.heading * 2).sin().abs() > 0.7
    is_slanting and male.body.lift() > 0.8 and room_at(male.body.at, pond.habitat.pads) > 2
  })
}

test "a leaping frog shows in the air, with his legs stretched out behind" {
  set_time_limit(8m)
  var outing = Outing()
  outing.look_when(pond => in_mid_leap(pond) is not none)
  body = in_mid_leap(outing.twin)?.body else panic("one was found")
  for part in [Vec2.zero(), vec2(-4, 1.3), vec2(-4, -1.3)] {
    color = outing.color_at(body.at + part.rotate(direction(body.heading)))
    expect color.g > 0.3 and color.g > color.b
  }
}

test "a phone shows the pond on its side, and a finger lands where it's put" {
  set_time_limit(8m)
  var outing = Outing()
  outing.resize(400, 640)
  outing.presses_with = :finger
  outing.tap(open_water)
  outing.look()
  expect outing.fit.is_turned and outing.caption().contains("A decoy")
  expect brightness(outing.color_at(open_water)) > 0.59
  expect outing.color_at(vec2(36, -19)).b > 0.59
}

test "the same pond is drawn again after the GPU is lost" {
  set_time_limit(8m)
  var outing = Outing()
  outing.pass_frames(8)
  before = outing.tick()
  outing.tab.lose_gpu(missing_for: 3s)
  outing.pass_frames(32)
  outing.look()
  expect outing.tick() > before and outing.tab.count(role(:alert)) == 0
  expect outing.color_at(vec2(36, -19)).b > 0.6
}

test "a browser without WebGPU is told so" {
  tab = open_tab("/")
  expect tab.texts(role(:alert)) == ["This pond needs a browser with WebGPU."]
}
