// Winding a decoy on the page. The first column, number 0, is the round from tick 120.
import shading { Vec2, vec2 }
import test_tabs { css, role }
import ./draw/hues
import ./draw/lights
import ./outing { Outing, glows_like, holding_at_280, winding_caption }
import ./pond/helpers { open_water, swimmers_in_the_open }

with test_tabs

// The score is open, and D was pressed at tick 3600. Left alone, that decoy's moment is 99.
fn pestered_pond_at(tick: Int, has_touch_screen: Bool = false) -> Outing {
  var outing = Outing(has_touch_screen: has_touch_screen)
  outing.play_to(3600)
  outing.tab.press("d")
  outing.twin.pester_best_singer()
  outing.play_to(tick)
  outing.tab.press("s")
  if has_touch_screen { outing.resize(390, 664) } else { outing.find_pond() }
  outing
}

fn decoy_place(outing: Outing) -> Vec2 { outing.twin.decoys[0].at }

fn has_spring(outing: Outing, middle: Vec2) -> Bool {
  now = outing.tick()
  sparks = lights.spring(middle, now)
  List
      .filled_by(8, k => outing.color_at(sparks[k * 9].from))
      .count(color => glows_like(color, hues.of_phase((now + 1) % 120)))
    >= 7
}

test "a held decoy has a spring and says to let go, and then its color, dot and marks move" {
  set_time_limit(16m)
  var outing = pestered_pond_at(4320)
  tab = outing.tab
  outing.press(decoy_place(outing))
  outing.look()
  expect outing.caption().contains("Hold it to wind it")
    and not has_spring(outing, decoy_place(outing))
  outing.look()
  expect outing.caption() == winding_caption and has_spring(outing, decoy_place(outing))
  expect glows_like(outing.color_at(decoy_place(outing)), hues.of_phase(99))

  outing.play_to(4358)
  outing.release()
  expect outing.caption().starts_with("A decoy")
  outing.play_to(4605)
  outing.look()
  expect not has_spring(outing, decoy_place(outing))
  expect glows_like(outing.color_at(decoy_place(outing)), hues.of_phase(39))
  expect outing.has_white_mark(35, 99)
  expect [36, 37, 38].all(round => outing.has_white_mark(round, 39))
  expect outing.has_decoy_dot(39)
  outing.point_at_column(35)
  expect outing.reading().ends_with("had room. You wound a decoy.")
  expect tab.count(css(".flag")) == 2 and tab.count(css("[data-round='36'] .flag")) == 1
}

test "the space bar winds a decoy, and going back into the hold shows it but winds nothing" {
  set_time_limit(16m)
  var outing = pestered_pond_at(4200)
  (tab, at) = (outing.tab, decoy_place(outing))
  outing.point_at(at)
  tab.focus(css("canvas"))
  tab.key_down("space")
  outing.play_to(4400)
  tab.key_repeat("space")
  expect outing.caption() == winding_caption
  tab.key_up("space")
  outing.play_to(4800)
  expect outing.has_white_mark(35, 99) and outing.has_white_mark(36, 81)
  expect tab.count(css(".flag")) == 2 and tab.count(css("[data-round='36'] .flag")) == 1

  outing.click_column(35)
  outing.point_at(at)
  outing.look()
  expect outing.tick() == 4320
    and has_spring(outing, at)
    and outing.caption().starts_with("A decoy")
  tab.press("p")
  outing.play_to(4545)
  expect outing.has_white_mark(36, 99) and outing.has_white_mark(37, 99)
  expect tab.count(css(".flag")) == 1
}

test "a finger that slips eight pixels winds a decoy, and one whose touch is lost doesn't" {
  set_time_limit(16m)
  var outing = pestered_pond_at(4340, has_touch_screen: true)
  (tab, at) = (outing.tab, decoy_place(outing))
  outing.press(at)
  outing.slip_from(at, 8)
  outing.play_to(4360)
  expect outing.caption() == winding_caption
  outing.release()

  outing.play_to(4440)
  outing.press(at)
  outing.pass_frames(2)
  expect outing.caption() == winding_caption
  tab.cancel_touch()
  outing.play_to(4560)
  expect outing.has_white_mark(36, 41) and outing.has_white_mark(37, 41)
  expect tab.count(css(".flag")) == 2 and outing.caption().starts_with("A decoy")
}

test "a pause, a drag or C ends the winding, and its caption and its spring go" {
  set_time_limit(8m)
  var outing = Outing()
  (tab, at) = (outing.tab, open_water)
  for ending in ["pause", "drag", "clear"] {
    tab.press("c")
    outing.tap(at)
    color = tab.attribute(css(".decoy"), "fill")
    outing.press(at)
    outing.pass_frames(2)
    expect outing.caption() == winding_caption
    match ending {
      "pause" => for _ in 0..2 { tab.press("p") }
      "drag" => for place in [at + 3, at] { outing.point_at(place) }
      else => tab.press("c")
    }

    outing.look()
    expect outing.caption() != winding_caption and not has_spring(outing, at)
    outing.release()
    expect tab.count(css(".decoy")) == (if ending == "clear" { 0 } else { 1 })
    if ending != "clear" { expect tab.attribute(css(".decoy"), "fill") == color }
  }
}

test "the caption says to let go even if a frog is nearer than the decoy" {
  set_time_limit(8m)
  var outing = Outing()
  outing.look_when(pond => not swimmers_in_the_open(pond).is_empty())
  swimmer = copy swimmers_in_the_open(outing.twin)[0].body.at
  outing.tap(swimmer + vec2(5, 0))
  at = swimmer.mix(decoy_place(outing), 0.25)
  outing.press(at)
  outing.pass_frames(2)
  expect outing.twin.frog_at(at) is not none and outing.caption() == winding_caption
}

test "once C has taken out the decoy that's held, moving the mouse earns no flag" {
  set_time_limit(8m)
  var outing = holding_at_280()
  tab = outing.tab
  tab.press("c")
  outing.move_to_pixel((356, 300))
  outing.play_to(620)
  outing.release()
  tab.press("s")
  expect outing.reading_of(240).ends_with("had room. You took out a decoy.")
  expect tab.count(css(".round")) == 5 and tab.count(css(".flag")) == 2
  expect [360, 480, 600].all(tick => not outing.reading_of(tick).contains(". "))
}

test "the help tells of winding" {
  set_time_limit(8m)
  tab = Outing().tab
  tab.press("?")
  expect tab.has_text(role(:dialog), "to wind it, and let go when it should call")
}
