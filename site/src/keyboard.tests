// Whatever a mouse can do to the pond or find out about it, a keyboard can too.
import shading { Vec2, direction, vec2 }
import test_tabs { css }
import ./outing { Outing, is_leaf, whiteness }
import ./page/subject { Subject }
import ./pond/helpers { open_water, steady_caller, steady_caller_in, swimmers_in_the_open }

with test_tabs

// Works the page by its keys, and gives the twin what a mouse would. `at` is the marker's place.
data Typist { outing: Outing, at: Vec2 = Vec2.zero() }

// Each arrow moves the marker two units.
fn Typist.point_near(edit self, goal: Vec2) {
  arrows = [("left", vec2(-2, 0)), ("right", vec2(2, 0)), ("up", vec2(0, -2)), ("down", vec2(0, 2))]
  for (key, step) in arrows {
    while (goal - @at - step).length() < (goal - @at).length() {
      @outing.tab.press(key)
      @at += step
      @outing.twin.move_hand(@at)
    }
  }
}

fn Typist.press(edit self) {
  @outing.tab.key_down("space")
  @outing.twin.press(@at)
}

fn Typist.release(edit self) {
  @outing.tab.key_up("space")
  @outing.twin.release()
}

fn Typist.drag_to(edit self, goal: Vec2) {
  @press()
  @point_near(goal)
  @outing.pass_frames(2)
  @release()
}

test "the keys alone can drop a decoy in a chosen place" {
  set_time_limit(8m)
  outing = Outing()
  tab = outing.tab
  for _ in 0..12 { tab.press("left") }
  tab.press("space")
  expect tab.count(css(".dial .decoy")) == 1 and outing.caption().contains("A decoy")
}

test "the keys can drag a decoy, and take it out" {
  set_time_limit(8m)
  var typist = Typist { outing: Outing() }
  typist.point_near(open_water)
  typist.press()
  typist.release()
  typist.drag_to(vec2(-12, 20))
  expect typist.outing.caption().contains("A decoy")
  typist.press()
  typist.release()
  expect typist.outing.tab.count(css(".dial .decoy")) == 0
}

test "the keys can point at a caller, and drag his pad" {
  set_time_limit(8m)
  var typist = Typist { outing: Outing() }
  typist.point_near(steady_caller_in(typist.outing.twin).body.at)
  expect typist.outing.caption()
    .contains("He has {typist.outing.twin.habitat.roster.reserve_of(steady_caller)} calls left.")
  expect typist.outing.tab.count(css(".gap")) == 1

  typist.drag_to(open_water)
  twin = typist.outing.twin
  expect (steady_caller_in(twin).body.at - open_water).length() < 2
  expect typist.outing.caption().contains(Subject.male(steady_caller_in(twin)).caption(twin))
}

test "the space bar on a swimming frog describes him, and drops no decoy" {
  set_time_limit(8m)
  var typist = Typist { outing: Outing() }
  typist.outing.look_when(pond => not swimmers_in_the_open(pond).is_empty())
  typist.point_near(copy swimmers_in_the_open(typist.outing.twin)[0].body.at)
  typist.press()
  typist.release()
  expect typist.outing.caption().contains("He keeps silent")
    and typist.outing.tab.count(css(".dial .decoy")) == 0
}

test "holding the space bar stirs one eddy, however often the key repeats" {
  set_time_limit(8m)
  var typist = Typist { outing: Outing() }
  typist.point_near(open_water)
  typist.press()
  for _ in 0..16 {
    typist.outing.tab.key_repeat("space")
    typist.outing.pass_frames(1)
  }

  typist.release()
  typist.outing.look()
  habitat = typist.outing.twin.habitat
  var moved = 0
  for id, pad in habitat.pads {
    if not habitat.roster.is_free(id) or (pad.at - pad.root).length() < 6 { continue }
    expect is_leaf(typist.outing.color_at(pad.at - direction(pad.angle) * 2))
    moved += 1
  }

  expect moved >= 2 and typist.outing.tab.count(css(".dial .decoy")) == 0
}

test "the marker shows where the keys point, stays in sight, and goes when the mouse moves" {
  set_time_limit(8m)
  var outing = Outing()
  outing.tab.key_down("left")
  for _ in 0..45 { outing.tab.key_repeat("left") }
  outing.tab.key_up("left")
  outing.look()
  arm = vec2(-75, 2.5)
  expect whiteness(outing.color_at(arm)) > 0.7
  outing.point_at(open_water)
  outing.look()
  expect whiteness(outing.color_at(arm)) < 0.5
}

test "in a tall window, up is still up" {
  set_time_limit(8m)
  var outing = Outing()
  tab = outing.tab
  outing.resize(400, 640)
  for _ in 0..12 { tab.press("up") }
  tab.press("space")
  outing.point_at(open_water)
  expect outing.caption().contains("A decoy")
}

test "a press ends if the focus leaves the pond, and the space bar still works a button" {
  set_time_limit(8m)
  var typist = Typist { outing: Outing() }
  typist.point_near(open_water)
  typist.press()
  typist.outing.tab.focus("Pause")
  typist.outing.tab.key_up("space")
  typist.outing.pass_frames(2)
  expect typist.outing.tab.count(css(".dial .decoy")) == 0

  // The mouse would be ignored if the keys still had hold.
  typist.outing.tap(open_water)
  typist.outing.tab.press_in("Pause", "space")
  expect typist.outing.tab.is_visible("Play") and typist.outing.tab.count(css(".dial .decoy")) == 1
}
