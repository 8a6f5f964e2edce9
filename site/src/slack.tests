// How far a finger or the mouse may stray before its press is a drag.
import shading { vec2 }
import test_tabs { css }
import ./outing { Outing, holding_at_280, winding_caption }
import ./pond/helpers { open_water, open_water_in, steady_caller_in }

with test_tabs

test "a finger may slip ten pixels and still drop a decoy, whatever the pond's size" {
  set_time_limit(8m)
  var outing = Outing(has_touch_screen: true)
  (tab, place) = (outing.tab, open_water_in(outing.twin))
  for (width, height) in [(390, 664), (568, 320), (1920, 1080)] {
    outing.resize(width, height)
    for (pixels, decoys) in [(5.0, 1), (8.0, 1), (10.0, 1), (11.0, 0)] {
      outing.press(place)
      outing.slip_from(place, pixels)
      outing.release()
      expect tab.count(css(".dial .decoy")) == decoys
      tab.press("c")
    }
  }
}

test "a mouse still loses its tap at a unit and a half, which is five pixels on a phone" {
  set_time_limit(8m)
  var outing = Outing()
  place = open_water_in(outing.twin)
  outing.resize(390, 664)
  for (way, decoys) in [(vec2(1.7, 0), 0), (vec2(1.2, 0), 1)] {
    outing.press(place)
    outing.point_at(place + way)
    outing.release()
    expect outing.tab.count(css(".dial .decoy")) == decoys
  }
}

test "a finger that slips on a caller leaves his pad alone, and one that moves 20 pixels drags it" {
  set_time_limit(8m)
  var outing = Outing(has_touch_screen: true)
  outing.resize(390, 664)
  start = steady_caller_in(outing.twin).body.at
  outing.press(start)
  outing.slip_from(start, 10)
  outing.pass_frames(1)
  outing.release()
  outing.look()
  expect outing.has_ring(steady_caller_in(outing.twin).body.at)

  goal = start + vec2(0, 20 / outing.fit.scale)
  outing.press(start)
  outing.move_to(goal)
  outing.pass_frames(1)
  outing.release()
  outing.tap(goal)
  outing.look()
  at = steady_caller_in(outing.twin).body.at
  expect (at - goal).length() < 1 and outing.has_ring(at)
}

// ## When the pond shifts under a press

test "if the score opens during a hold, a move of one pixel still winds, and one of 20 drags" {
  set_time_limit(8m)
  (key, pixels) = each(("s", 1.0), ("]", 1.0), ("s", 20.0))
  var outing = holding_at_280()
  (tab, own) = (outing.tab, outing.twin.decoys[0].phase)
  tab.press(key)
  outing.play_to(290)
  outing.move_to_pixel((336.0 + pixels, 300))
  outing.play_to(330)
  outing.release()
  outing.play_to(479)
  outing.find_pond()
  if pixels == 1.0 {
    expect outing.reading_of(240).ends_with("had room. You wound a decoy.")
      and outing.has_white_mark(3, 91)
    expect tab.count(css("[data-round='2'] [fill='rgb(255 255 255)'][y='107.75']")) == 1
    outing.point_at(open_water)
  } else {
    expect outing.reading_of(240).ends_with("had room. You dragged a decoy.")
      and outing.has_white_mark(3, own)
    outing.move_to_pixel((336.0 + pixels, 300))
  }

  expect outing.caption().starts_with("A decoy")
}

// Each is the window's size, and whether the score is open.
const views: List<(Int, Int, Bool)> = [
  (960, 600, false),
  (960, 600, true),
  (1500, 900, true),
  (1500, 900, false),
  (1000, 500, false),
  (500, 1000, false),
]

fn change_view(edit outing: Outing, to: (Int, Int, Bool)) {
  (width, height, has_score) = to
  if outing.tab.is_visible(css(".score")) != has_score { outing.tab.press("s") }
  if outing.window == (width, height) { outing.find_pond() } else { outing.resize(width, height) }
}

test "however the pond shifts under a press, it may stray just as many pixels as when it began" {
  set_time_limit(16m)
  is_finger = each(false, true)
  var outing = Outing(has_touch_screen: is_finger)
  (tab, at) = (outing.tab, open_water)
  for k in 1..views.size {
    for (from, to) in [(views[k - 1], views[k]), (views[k], views[k - 1])] {
      change_view(edit outing, from)
      tab.press("c")
      outing.tap(at)
      (x, y) = outing.fit.pixel_of(at)
      slack = if is_finger { 10.0 } else { F64(outing.fit.scale) * 1.5 }
      outing.press(at)
      change_view(edit outing, to)
      outing.pass_frames(2)
      for pixels in [slack - 0.7, slack + 0.7] {
        outing.move_to_pixel((x - pixels, y))
        expect (outing.caption() == winding_caption) == (pixels < slack)
      }

      outing.release()
    }
  }
}

test "the pond shifting under the mouse drags no pad, loses no tap and doesn't leave the past" {
  set_time_limit(8m)
  var outing = Outing()
  (tab, caller) = (outing.tab, steady_caller_in(outing.twin).body.at)

  // The score is open as each press begins.
  for (key, at, decoys) in [("s", caller, 0), ("[", caller, 0), ("p", open_water, 1)] {
    tab.press(key)
    outing.find_pond()
    (x, y) = outing.fit.pixel_of(at)
    outing.press(at)
    tab.press("s")
    outing.move_to_pixel((x + 1.0, y))
    outing.pass_frames(1)
    outing.release()
    tab.press("s")
    expect tab.is_visible("In the past") == (key == "[")
    expect tab.count(css(".flag")) == decoys and tab.count(css(".dial .decoy")) == decoys
  }
}
