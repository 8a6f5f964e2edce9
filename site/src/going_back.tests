// Going back by the page's score. The first column, number 0, is the round from tick 120.
import shading { vec2 }
import test_tabs { css }
import ./draw/hues
import ./outing { Outing, glows_like }
import ./pond/helpers { open_water }
import ./pond/pond { Pond }

with test_tabs

fn figures(outing: Outing) -> List<Text> { outing.tab.texts(css(".figures dd")) }

test "the first visit in README.md goes as it says" {
  set_time_limit(8m)
  var outing = Outing()
  tab = outing.tab
  outing.pass_frames(240)
  for key in ["p", "s"] { tab.press(key) }
  outing.click_column(0)
  for _ in 0..11 { tab.press("]") }
  expect tab.texts(css(".dial text")) == ["3", "teams"]
  expect outing.reading().ends_with(": 24 frog calls, 15 had room.")

  for key in ["d", "d", "d", "d", "d", "p"] { tab.press(key) }
  outing.pass_frames(40)
  tab.press("p")
  expect tab.count(css("[data-round='12'] .flag")) == 1
  expect outing.reading_of(13 * 120) == "23 frog calls, 9 had room (was 15 of 23)."
  expect tab.attribute(css(".abandoned"), "d") != ""
}

test "five decoys can be tried from an earlier round, compared, and taken back" {
  set_time_limit(8m)
  var outing = Outing()
  tab = outing.tab
  outing.pass_frames(280)
  tab.press("s")
  outing.click_column(29)
  expect outing.tick() == 3600 and outing.is_in_the_past() and tab.count(css(".round")) == 36
  expect tab.attribute(css(".later"), "x") == "30" and tab.attribute(css(".later"), "width") == "6"

  for _ in 0..5 { tab.press("d") }
  expect tab.count(css(".past, .later")) == 0 and tab.count(css(".round")) == 30
  tab.click("Play")
  outing.pass_frames(24)
  outing.point_at_column(30)
  expect outing.reading() == "4 seconds ago: 18 frog calls, 8 had room (was 14 of 20)."
  expect tab.count(css("[data-round='30'] .flag")) == 1
  expect tab.count(css("[data-round='31'] [fill='rgb(255 255 255)']")) > 0
  expect tab.attribute(css(".abandoned"), "d")?.contains("L30.5 30L") == true

  outing.click_column(28)
  tab.press("p")
  outing.pass_frames(32)
  outing.point_at_column(30)
  expect outing.reading() == "4 seconds ago: 20 frog calls, 14 had room (was 8 of 18)."
  expect tab.count(css(".flag, .dial .decoy, .mark[fill='rgb(255 255 255)']")) == 0
  expect tab.attribute(css(".abandoned"), "d")?.ends_with("L30.5 56") == true
}

test "stepping back, looking around and stepping forward returns to the tick that was left" {
  set_time_limit(16m)
  var outing = Outing()
  tab = outing.tab
  tab.press("d")
  outing.twin.pester_best_singer()
  outing.pass_frames(203)
  tab.press("p")
  left = outing.tick()
  expect left % 120 > 0

  for _ in 0..10 { tab.press("[") }
  outing.find_pond()
  for pad in copy outing.twin.habitat.pads[..4] { outing.point_at(pad.at) }
  tab.press("s")
  outing.pass_frames(4)
  expect outing.tick() == (left / 120 - 9) * 120 and outing.is_in_the_past()
  tab.press("s")
  for _ in 0..10 { tab.press("]") }
  outing.pass_frames(4)
  expect outing.tick() == left and tab.is_visible("Play") and tab.count(css(".past")) == 0

  tab.press("p")
  outing.pass_frames(80)
  (twin, tally) = (copy outing.twin, copy outing.twin.habitat.tally)
  expect figures(outing)[3..] == ["{tally.singers}", "{tally.silent_males}", "{tally.fooled}"]
  expect tab.attribute(css(".abandoned"), "d") == ""
  for male in twin.males.filter(male => male.role is :calling) {
    outing.point_at(male.body.at)
    expect outing.caption().contains("He has {twin.habitat.roster.reserve_of(male.id)} call")
  }
}

test "a round is shown with its decoy, its figures and its neighbors tracked" {
  set_time_limit(8m)
  var outing = Outing()
  tab = outing.tab
  outing.pass_frames(80)
  tab.press("d")
  outing.twin.pester_best_singer()
  var then = copy outing.twin
  while then.habitat.now < 1560 { then.step() }
  outing.pass_frames(40)
  for key in ["c", "4"] { tab.press(key) }
  outing.pass_frames(40)
  later = figures(outing)

  tab.press("s")
  outing.find_pond()
  outing.click_column(12)
  outing.look()
  (calling, tally) = (then.males.count(male => male.role is :calling), then.habitat.tally)
  counts = [
    calling,
    30 - calling,
    then.females.size,
    tally.singers,
    tally.silent_males,
    tally.fooled,
  ]
  expect figures(outing) == counts.map(count => "{count}") and figures(outing) != later
  expect tab.texts(css("[aria-pressed=true]")) == ["2"] and tab.count(css(".dial .decoy")) == 1
  expect glows_like(outing.color_at(then.decoys[0].at), hues.of_phase(then.decoys[0].phase))

  // A press on the water makes it the present, and plays on.
  outing.tap(open_water)
  outing.pass_frames(1)
  expect outing.tick() == 1575 and tab.count(css(".dial .decoy")) == 2
}

test "a finger drags along the score, and past its last column to the present" {
  set_time_limit(8m)
  var outing = Outing(has_touch_screen: true)
  tab = outing.tab
  outing.pass_frames(42)
  tab.press("]")
  outing.resize(390, 664)
  left = outing.tick()
  expect tab.is_visible("Pause") and not tab.is_visible("Return to the present")

  (x, y) = outing.pixel_of_column(3)
  tab.finger_down(css(".staff"), x, y)
  for (column, tick) in [(3, 480), (1, 240), (-4, 120), (9, left), (5, 720), (2, 360)] {
    tab.finger_move(css(".staff"), outing.pixel_of_column(column).0, y)
    expect outing.tick() == tick and tab.is_visible("Play")
  }

  tab.finger_up()
  expect outing.reading().starts_with("6 seconds ago: ") and outing.is_in_the_past()
  tab.tap("Return to the present")
  expect outing.tick() == left and tab.is_visible("Play") and tab.count(css(".past")) == 0
}

test "the score stops at sixty rounds, and another pond starts an empty one" {
  set_time_limit(32m)
  var outing = Outing()
  tab = outing.tab
  outing.pass_frames(2400)
  for _ in 0..62 { tab.press("[") }
  expect tab.count(css(".round")) == 60 and outing.tick() == 242 * 120

  outing.click_column(39)
  for key in ["3", "p"] { tab.press(key) }
  outing.pass_frames(8)
  outing.click_column(0)
  tab.press("[")
  expect tab.count(css(".round")) == 41 and outing.tick() == 242 * 120
  expect tab.count(css(".flag")) == 1 and tab.attribute(css(".abandoned"), "d") != ""

  outing.click_column(40)
  for key in ["n", "[", "["] { tab.press(key) }
  expect tab.count(css(".round")) == 1 and outing.tick() == 120
  expect tab.count(css(".flag")) == 0 and tab.attribute(css(".abandoned"), "d") == ""
  expect tab.count(css(".mark")) == min(Pond(2).habitat.air.count(call => call.start == 120), 1)
  expect tab.texts(css("[aria-pressed=true]")) == ["3"]
}

test "another pond, from the past, is paused and tracks as many neighbors as the round shown" {
  set_time_limit(8m)
  var outing = Outing()
  tab = outing.tab
  outing.play_to(300)
  tab.press("3")
  outing.play_to(500)
  for key in ["4", "[", "n"] { tab.press(key) }
  outing.pass_frames(4)
  expect outing.tick() == 120 and tab.is_visible("Play") and tab.count(css(".past")) == 0
  expect tab.texts(css("[aria-pressed=true]")) == ["3"]
  expect tab.count(css(".round")) == 1 and tab.count(css(".flag")) == 0
}

test "going back ends a press, so neither moving nor letting go leaves the past or drops a decoy" {
  set_time_limit(8m)
  var outing = Outing()
  tab = outing.tab
  outing.press(open_water)
  outing.pass_frames(20)

  // Holding the key steps once, as with any command.
  tab.key_down("[")
  tab.key_repeat("[")
  tab.key_up("[")
  outing.point_at(vec2(-20, -10))
  outing.pass_frames(4)
  expect outing.tick() == 360 and outing.is_in_the_past() and tab.count(css(".flag")) == 3
  expect outing.reading().ends_with("You stirred an eddy.")

  tab.press("p")
  outing.pass_frames(4)
  outing.release()
  expect outing.tick() == 420 and tab.count(css(".flag")) == 2
  expect tab.count(css(".dial .decoy")) == 0
}

// ## Comparing

fn played_again_from(tick: Int) -> Outing {
  var outing = Outing()
  outing.play_to(tick)
  for _ in 0..8 { outing.tab.press("[") }
  outing.tab.press("p")
  outing
}

// The tick at which the faint line's last round began.
fn end_of_faint_line(outing: Outing) -> Int? {
  path = try outing.tab.attribute(css(".abandoned"), "d")
  column = try (try path.cut_last('L').1).cut('.').0.to_int()
  (column + 1) * 120
}

test "a round that was left part of the way through isn't compared, nor one that's under way" {
  set_time_limit(16m)
  var outing = played_again_from(4830)
  outing.play_to(4810)
  expect outing.reading_of(4680) == "18 frog calls, 10 had room."
  outing.play_to(4816)
  expect outing.reading_of(4680) == "18 frog calls, 10 had room (was 10 of 18)."
  outing.play_to(5100)
  expect outing.reading_of(4800) == "19 frog calls, 12 had room."
  expect outing.reading_of(4680) == "18 frog calls, 10 had room (was 10 of 18)."
  expect end_of_faint_line(outing) == 4680
}

test "an abandoned round is only compared if the next was 16 ticks old" {
  set_time_limit(16m)
  (left, was, end) = each((4922, "", 4680), (4936, " (was 12 of 19)", 4800))
  var outing = played_again_from(left)
  outing.play_to(5100)
  expect outing.reading_of(4800) == "19 frog calls, 12 had room{was}."
  expect not outing.reading_of(4920).contains("was") and end_of_faint_line(outing) == end
}

test "abandoning no whole round leaves no faint line, even if there was one" {
  set_time_limit(8m)
  var outing = Outing()
  tab = outing.tab
  outing.play_to(400)
  for key in ["[", "[", "p"] { tab.press(key) }
  expect tab.attribute(css(".abandoned"), "d") != "" and tab.count(css(".for-abandoned")) == 1
  outing.play_to(375)
  for key in ["[", "[", "p"] { tab.press(key) }
  expect tab.attribute(css(".abandoned"), "d") == "" and tab.count(css(".for-abandoned")) == 0
}
