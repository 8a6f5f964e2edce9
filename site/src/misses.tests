// Presses that miss the pond. In the past, one that reached it would cost the later rounds.
import shading { vec2 }
import test_tabs { BoundingBox, css }
import ./outing { Outing, covers }
import ./pond/helpers { open_water, steady_caller_in }
import ./pond/pond { Pond }

with test_tabs

fn twenty_rounds_back(window: (Int, Int)? = none, has_touch_screen: Bool = false) -> Outing {
  var outing = Outing(has_touch_screen: has_touch_screen)
  outing.play_to(3600)
  for _ in 0..20 { outing.tab.press("[") }
  if window is some((width, height)) { outing.resize(width, height) } else { outing.find_pond() }
  outing
}

fn expect_still_twenty_back(edit outing: Outing) {
  outing.pass_frames(2)
  expect outing.is_in_the_past() and outing.tick() == 1320 and outing.tab.count(css(".round")) == 30
}

// A press is slow to try, so these are just the windows at the ends of each arrangement.
const arrangements: List<(Int, Int)> = [
  (320, 568),
  (376, 568),
  (639, 513),
  (640, 513),
  (768, 1024),
  (1023, 513),
  (1024, 513),
  (1920, 1080),
  (568, 320),
  (932, 430),
  (1024, 512),
]

// Pixels just inside two opposite corners of the space across which two panels face each other.
fn between(a: BoundingBox, b: BoundingBox) -> List<(F64, F64)> {
  across = (max(a.x, b.x), min(a.x + a.width, b.x + b.width))
  down = (max(a.y, b.y), min(a.y + a.height, b.y + b.height))
  if across.0 >= across.1 and down.0 >= down.1 { return [] }
  [
    (min(across.0, across.1) + 1.0, min(down.0, down.1) + 1.0),
    (max(across.0, across.1) - 1.0, max(down.0, down.1) - 1.0),
  ]
}

// ## Between the panels

test "a press that just misses the score doesn't leave the past" {
  set_time_limit(8m)
  var outing = Outing()
  outing.tab.press("[")
  score = outing.tab.bounding_box(css(".score"))
  outing.tap_pixel((score.x + 200.0, score.y + score.height + 2.0))
  expect outing.is_in_the_past()
}

test "in a low window, a press between the score and the buttons does nothing" {
  set_time_limit(16m)
  (width, height, is_finger) =
    each((664, 390, true), (568, 320, true), (844, 390, true), (1000, 500, false))
  var outing = twenty_rounds_back(window: (width, height), has_touch_screen: is_finger)
  (tab, score) = (outing.tab, outing.tab.bounding_box(css(".score")))
  pixel = if width == 664 { (541.0, 290.0) } else { (score.x + 99.0, score.y + score.height + 2.0) }
  outing.tap_pixel(pixel)
  expect_still_twenty_back(edit outing)

  tab.click("Return to the present")
  tab.press("p")
  outing.press_pixel(pixel)
  outing.pass_frames(4)
  outing.release()
  expect outing.tick() >= 3660 and tab.count(css(".flag")) == 0
}

// A press that reached the pond would end the pause. A browser may also give a finger's to a button
// that's near it.
test "in any window, no press between the panels around the open score does anything" {
  set_time_limit(8m)
  var outing = Outing(has_touch_screen: each(true, false))
  tab = outing.tab
  outing.pass_frames(8)
  for key in ["s", "p"] { tab.press(key) }
  for (width, height) in arrangements {
    tab.resize(width, height)
    panels = tab.bounding_boxes(css(".score, .dial, .controls")).filter(box => box.width > 0)
    var gaps = List<(F64, F64)>()
    for k, panel in panels {
      for other in panels[..k] { gaps.append(between(panel, other)) }
    }

    gaps.retain(pixel => not panels.any(box => covers(box, pixel)))
    expect gaps.size >= 2
    for pixel in gaps {
      outing.tap_pixel(pixel)
      expect tab.is_visible("Play") and tab.is_visible("Listen") and tab.is_visible(css(".score"))
      expect tab.count(css(".flag, .past, dialog")) == 0 and tab.count(css(".round")) == 2
    }
  }
}

// ## On the sign or the bank

// With the score open at 960 by 600, the first is on the bank. The second is on a caller in the
// round from tick 1320.
const bank_pixel = (100.0, 200.0)
const caller_pixel = (338.0, 146.0)

test "in any window, no press on the sign that this is the past reaches the water under it" {
  set_time_limit(8m)
  var outing = Outing(has_touch_screen: true)
  tab = outing.tab
  outing.presses_with = :mouse
  for key in ["[", "s"] {
    tab.press(key)
    for (width, height) in arrangements {
      tab.resize(width, height)
      sign = tab.bounding_box(css(".past"))
      for pixel in between(sign, sign) { outing.tap_pixel(pixel) }
      expect tab.is_visible("In the past")
    }
  }
}

test "in the past, a press on the sign or the bank does nothing, and one on the water goes on" {
  set_time_limit(8m)
  var outing = twenty_rounds_back()
  (tab, sign) = (outing.tab, outing.tab.bounding_box(css(".past strong")))
  for pixel in [(sign.x + sign.width / 2.0, sign.y + sign.height / 2.0), bank_pixel] {
    outing.tap_pixel(pixel)
    expect_still_twenty_back(edit outing)
  }

  outing.press_pixel(bank_pixel)
  outing.pass_frames(4)
  outing.point_at(open_water)
  outing.pass_frames(1)
  outing.release()
  expect_still_twenty_back(edit outing)

  outing.tap(open_water)
  outing.pass_frames(1)
  expect 1320 < outing.tick() <= 1335 and not outing.is_in_the_past()
  expect tab.count(css(".round")) == 11 and tab.count(css(".dial .decoy")) == 1
}

test "in the past, a finger on the bank doesn't even let go of the frog that's followed" {
  set_time_limit(8m)
  var outing = Outing(has_touch_screen: true)
  tab = outing.tab
  tab.press("[")
  outing.resize(390, 664)
  outing.tap(steady_caller_in(Pond(1)).body.at)
  outing.press(vec2(0, 52))
  outing.move_to(open_water)
  outing.release()
  expect outing.is_in_the_past() and outing.caption().contains("He aims for the longest gap")
}

test "the mouse on the bank ends a pause, but in the past it only points" {
  set_time_limit(8m)
  var outing = Outing()
  tab = outing.tab
  outing.play_to(600)
  for key in ["s", "p"] { tab.press(key) }
  outing.tap_pixel(bank_pixel)
  expect tab.is_visible("Pause") and tab.count(css(".dial .decoy, .flag")) == 0

  outing.play_to(1400)
  tab.press("[")
  outing.press_pixel(bank_pixel)
  outing.move_to_pixel((335, 149))
  expect outing.caption().ends_with("He has 45 calls left.") and tab.count(css(".gap")) == 1
  outing.pass_frames(4)
  expect outing.is_in_the_past() and outing.tick() == 1320
  outing.release()
  outing.pass_frames(1)
  expect outing.is_in_the_past() and outing.tick() == 1320
}

test "after a finger has missed in the past, its next press drags a pad and goes on from there" {
  set_time_limit(8m)
  var outing = Outing(has_touch_screen: true)
  outing.play_to(1400)
  outing.tab.press("[")
  outing.tap_pixel(bank_pixel)
  expect outing.is_in_the_past()

  outing.press_pixel(caller_pixel)
  outing.move_to_pixel((caller_pixel.0 + 30.0, caller_pixel.1))
  expect not outing.is_in_the_past() and outing.tick() == 1320
  outing.play_to(1380)
  outing.release()
  expect outing.reading_of(1320).ends_with("had room. You dragged a pad.")
}
