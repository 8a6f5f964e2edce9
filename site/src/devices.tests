// The mouse, fingers and keys together. One presses at a time, and the others wait for it.
import shading { vec2 }
import test_tabs { css }
import ./outing { Outing, holding_at_280, winding_caption }
import ./pond/helpers { open_water, steady_caller_in }
import ./pond/pond { Pond }

with test_tabs

// Lets go at tick 330, so the decoy should call at 451, which is moment 91 of round 3.
fn expect_only_winding(edit outing: Outing) {
  tab = outing.tab
  outing.play_to(330)
  expect outing.caption() == winding_caption
  outing.release()
  outing.play_to(479)
  tab.press("s")
  expect tab.count(css(".dial .decoy")) == 1 and outing.has_white_mark(3, 91)
  expect outing.reading_of(240).ends_with("had room. You wound a decoy.")
}

test "a second finger does nothing while the first winds a decoy" {
  set_time_limit(8m)
  var outing = holding_at_280(has_touch_screen: true)
  tab = outing.tab
  tab.finger_down(css("canvas"), 408, 426, finger: 2)
  tab.finger_move(css("canvas"), 458, 426, finger: 2)
  tab.finger_up(finger: 2)
  expect outing.caption() == winding_caption
  outing.slip_from(open_water, 8)
  expect_only_winding(edit outing)
}

test "a right click drops nothing, and the keys do nothing while the mouse winds a decoy" {
  set_time_limit(8m)
  var outing = Outing()
  tab = outing.tab
  outing.point_at(open_water)
  tab.right_click(css("canvas"))
  expect tab.count(css(".dial .decoy")) == 0

  outing.tap(open_water)
  outing.play_to(240)
  outing.press(open_water)
  outing.play_to(280)
  for key in ["left", "left", "left", "space"] { tab.press(key) }
  expect outing.caption() == winding_caption
  expect_only_winding(edit outing)
}

test "the mouse describes a decoy and offers to grab it, until it leaves the pond" {
  set_time_limit(8m)
  var outing = Outing()
  tab = outing.tab
  outing.tap(open_water)
  expect outing.caption().starts_with("A decoy never") and tab.count(css("canvas.can-grab")) == 1
  tab.hover("Pause")
  expect outing.caption()
    == "Tap the water to drop a decoy. Drag a pad, or hold the water to gather them."
  expect tab.count(css("canvas.can-grab")) == 0
}

// In the past, the first finger taps a caller, or the bank after he has been tapped.
test "a finger that's left on the screen after a press points, unless that press missed" {
  set_time_limit(8m)
  has_missed = each(false, true)
  var outing = Outing(has_touch_screen: true)
  (tab, caller) = (outing.tab, steady_caller_in(Pond(1)).body.at)
  for key in ["[", "s"] { tab.press(key) }
  outing.tap(caller)
  outing.press(if has_missed { vec2(-78, -30) } else { caller })
  tab.finger_down(css("canvas"), 408, 426, finger: 2)
  outing.release()
  expect outing.caption().starts_with("He aims for the longest gap")

  tab.finger_move(css("canvas"), 336, 300, finger: 2)
  expect outing.caption().starts_with(if has_missed { "He aims for" } else { "Tap the water" })
  expect outing.is_in_the_past()
}
