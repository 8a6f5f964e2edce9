// Where the panels and the pond are, in windows of every size.
import math { tau }
import shading { Vec2, direction, vec2 }
import test_tabs { BoundingBox, BrowserTab, css }
import ./outing { Outing, covers, whole_window }
import ./page/subject { Subject }
import ./pond/helpers { lone_pad, open_water, open_water_in, steady_caller_in }
import ./pond/shore

with test_tabs

// Common windows, and those on each side of a change in the styles. A row has a shorter side, and
// the longer ones to try with it.
const sides: List<(Int, List<Int>)> = [
  (320, [568, 639, 640]),
  (336, [568]),
  (337, [568]),
  (344, [882]),
  (360, [568, 601, 640, 780]),
  (375, [568]),
  (376, [568]),
  (390, [664, 844]),
  (400, [640]),
  (430, [568, 859, 860, 932]),
  (431, [568, 932]),
  (513, [705]),
  (600, [641]),
  (768, [1024]),
  (801, [960, 961]),
  (1080, [1920]),
]

// Each of those, each way round.
fn windows() -> List<(Int, Int)> {
  sides.flat_map(((short, longs)) => longs.flat_map(long => [(short, long), (long, short)]))
}

// The two longest captions are a caller's and a silent male's. This holds one of them still, by a
// touch that leaves the frog pointed at.
fn show_long_caption(edit outing: Outing, is_calling: Bool) {
  twin = outing.twin
  male = twin.males.first_where(
    male => (male.role is :calling) == is_calling and twin.habitat.roster.reserve_of(male.id) >= 10
  )

  outing.presses_with = :finger
  outing.press(male?.body.at else panic("the night begins with both kinds"))
  outing.tab.cancel_touch()
  outing.tab.press("p")
}

fn expect_panels_fit(tab: BrowserTab, width: Int, height: Int, more: List<Text> = [".dial"]) {
  always_there: List<Text> = ["main > header", ".figures", ".caption", ".controls"]
  boxes = (always_there + more).map(part => tab.bounding_box(css(part)))
  for k, box in boxes {
    expect box.x >= 0 and box.x + box.width <= F64(width)
    expect box.y >= 0 and box.y + box.height <= F64(height)
    expect not boxes[..k].any(other => other.overlaps(box))
  }
}

test "the panels stay on the screen and off each other, from a small phone to a desktop" {
  set_time_limit(8m)
  has_touch_screen = each(false, true)
  var outing = Outing(has_touch_screen: has_touch_screen)
  tab = outing.tab
  words = each("invitation", "caller", "silent male")
  if words != "invitation" { show_long_caption(edit outing, words == "caller") }
  for (width, height) in windows() {
    tab.resize(width, height)
    expect outing.caption().size == (if words == "invitation" { 76 } else { 80 })
    expect_panels_fit(tab, width, height)

    // A phone's caption isn't cut short by its slot, since it's still a whole number of lines.
    lines = (tab.bounding_box(css(".caption")).height - 9.6) / 16.2
    if min(width, height) <= 430 { expect (lines - lines.round()).abs() < 0.02 }

    panel = tab.bounding_box(css(".controls"))
    for button in tab.bounding_boxes(css(".controls button")) {
      if has_touch_screen { expect min(button.width, button.height) >= 44 }
      expect panel.x <= button.x and button.x + button.width <= panel.x + panel.width
    }
  }
}

test "on a phone on its side, no caller is under the buttons" {
  set_time_limit(8m)
  var outing = Outing(has_touch_screen: true)
  outing.resize(780, 360)
  outing.pass_frames(160)
  buttons = outing.tab.bounding_box(css(".controls"))
  for male in outing.twin.males.filter(male => male.role is :calling) {
    expect not covers(buttons, outing.fit.pixel_of(male.body.at))
  }
}

// Places all around the water's edge, which is drawn up to 1.05 units beyond the shore.
fn waterline() -> List<Vec2> {
  grid = List.filled_by(360 * 220, k => vec2(F32(k % 360), F32(k / 360)) / 2 - vec2(90, 55))
  grid.filter(at => -1.05 < shore.depth(at) < -0.5)
}

// Points just within reach of a caller at each end, so it fails if the pond isn't where `fit` says.
// The first caption is none at all, and the last is a caller's.
fn expect_pond_in_place(edit outing: Outing) {
  twin = copy outing.twin
  callers = twin.males.filter(male => male.role is :calling).map(male => male.body.at)
  [left, .., right] = callers.sorted_by(at => at.x) else panic("the night begins with callers")
  for at in [open_water, left - vec2(4, 0), right + vec2(4, 0), left + 2.8, right - 2.8, left] {
    outing.point_at(at)
    expected = Subject.at(at, twin)?.caption(twin)
    expect outing.tab.texts(css(".caption:not(.spare)")).first() == expected
  }
}

test "on a phone, the pond is as large as it can be with no water under a panel" {
  set_time_limit(8m)
  var outing = Outing(has_touch_screen: each(false, true))
  (tab, edge) = (outing.tab, waterline())
  show_long_caption(edit outing, true)
  for (width, height) in windows().filter(((across, down)) => min(across, down) <= 430) {
    outing.resize(width, height)
    expect_pond_in_place(edit outing)
    panels = [".dial", ".caption", ".controls"].map(part => tab.bounding_box(css(part)))
    screen = BoundingBox { x: 0, y: 0, width: F64(width), height: F64(height) }
    pixels = edge.map(at => outing.fit.pixel_of(at))
    expect pixels.all(pixel => covers(screen, pixel) and not panels.any(box => covers(box, pixel)))
    expect outing.fit.scale * 3 >= whole_window(width, height).scale * 2

    // A little larger, and it would fit neither above the panels nor to their left.
    (across, down) = (span(pixels.map(pixel => pixel.0)), span(pixels.map(pixel => pixel.1)))
    expect across * 1.04 > screen.width or panels.any(box => down * 1.04 > box.y)
    expect down * 1.04 > screen.height or panels.any(box => across * 1.04 > box.x)
  }
}

fn span(numbers: [F64]) -> F64 { (numbers.max() else 0) - (numbers.min() else 0) }

test "in any larger window, the pond fills the window" {
  set_time_limit(8m)
  var outing = Outing()
  show_long_caption(edit outing, true)
  for (width, height) in [(431, 932), (932, 431), (1280, 800)] {
    outing.resize(width, height)
    expect outing.fit == whole_window(width, height)
    expect_pond_in_place(edit outing)
  }
}

test "on a phone, a finger can take a caller to each end of the pond, and put a decoy anywhere" {
  set_time_limit(8m)
  var outing = Outing(has_touch_screen: true)
  tab = outing.tab
  (width, height) = each((390, 664), (780, 360))
  outing.resize(width, height)
  id = outing.twin.males.max_by(male => outing.twin.habitat.roster.reserve_of(male.id))?.id else 0
  for end in [vec2(-79, 0), vec2(79, 0)] {
    outing.press(copy outing.twin.males[id].body.at)
    outing.move_to(end)
    outing.pass_frames(2)
    outing.release()
    at = copy outing.twin.males[id].body.at
    expect at.x / end.x > 0.8 and shore.depth(at) < 5.5

    outing.tap(at)
    expect outing.caption() == Subject.male(outing.twin.males[id]).caption(outing.twin)
    expect tab.count(css(".gap")) == 1 and tab.count(css(".dial .decoy")) == 0
  }

  // A decoy's ring is only a unit wide, and is red or white all the way around.
  place = open_water_in(outing.twin)
  outing.tap(place)
  outing.look()
  decoy = outing.twin.decoys[0]
  ring = List.filled_by(8, k => decoy.at + direction(decoy.heading + F32(k) * tau / 8) * 3.65)
  expect (decoy.at - place).length() < 0.1 and ring.all(at => outing.color_at(at).r > 0.4)
}

// Does every kind of thing within the first round, which gives the score its longest caption.
fn do_everything(edit outing: Outing) {
  (place, pad) = (open_water_in(outing.twin), copy outing.twin.habitat.pads[lone_pad].at)

  // The drags are short, and would be within a finger's slack.
  outing.presses_with = :mouse
  for frames in [0, 2] {
    outing.press(place)
    outing.pass_frames(frames)
    outing.release()
  }

  for (from, frames) in [(place, 1), (pad, 1), (vec2(-78, -48), 2)] {
    outing.press(from)
    outing.point_at(from + 2)
    outing.pass_frames(frames)
    outing.release()
  }

  for key in ["d", "c", "4"] { outing.tab.press(key) }
}

test "the open score hides no water and no panel, and has room for its longest caption" {
  set_time_limit(8m)
  has_touch_screen = each(false, true)
  var outing = Outing(has_touch_screen: has_touch_screen)
  (tab, edge) = (outing.tab, waterline())
  caller = steady_caller_in(outing.twin).body.at

  // An abandoned night adds to the caption and the legend.
  outing.pass_frames(9)
  for key in ["[", "[", "p", "s"] { tab.press(key) }
  do_everything(edit outing)
  outing.play_to(270)
  for _ in 0..2 { tab.press("[") }
  for (width, height) in windows()
      + [(1023, 513), (1024, 513), (1024, 512), (568, 513), (568, 568)] {
    outing.resize(width, height)
    outing.point_at(caller)
    expect outing.caption().size == 80 and tab.is_visible("In the past")
    has_dial = tab.is_visible(css(".dial"))
    expect has_dial or min(width, height) <= 430
    expect_panels_fit(
      tab,
      width,
      height,
      more: if has_dial { [".score", ".dial"] } else { [".score"] },
    )

    score = tab.bounding_box(css(".score"))
    screen = BoundingBox { x: 0, y: 0, width: F64(width), height: F64(height) }
    pixels = edge.map(at => outing.fit.pixel_of(at))
    expect pixels.all(pixel => covers(screen, pixel) and not covers(score, pixel))
    expect outing.fit.scale > 1.4

    expect tab.has_text(css(".reading"), "(was ") and tab.count(css(".legend li")) == 5
    expect tab.has_text(css(".reading"), "a decoy, dragged a pad, stirred an eddy and chose 4")
    expect tab.has_text(css(".reading"), "wound a decoy, took out 2 decoys")
    parts = tab.bounding_boxes(css(".legend li, .staff, .reading, .tools button"))
    for k, part in parts {
      expect covers(score, (part.x, part.y))
      expect covers(score, (part.x + part.width, part.y + part.height))
      expect not parts[..k].any(other => other.overlaps(part))
    }

    for button in tab.bounding_boxes(css(".tools button")) {
      if has_touch_screen { expect min(button.width, button.height) >= 44 }
    }
  }
}

test "the dial opens the score, a tap beside it lands where it's put, and its button closes it" {
  set_time_limit(8m)
  has_touch_screen = each(false, true)
  var outing = Outing(has_touch_screen: has_touch_screen)
  (tab, place) = (outing.tab, open_water_in(outing.twin))
  sizes: List<(Int, Int)> = if has_touch_screen {
    [(320, 568), (568, 320), (390, 664), (664, 390), (768, 1024), (1024, 768)]
  } else {
    [(1280, 800)]
  }

  for (width, height) in sizes {
    outing.resize(width, height)
    outing.tap_button("Score of the night")
    outing.find_pond()
    expect tab.is_visible(css(".score"))
    outing.press(place)
    if has_touch_screen { outing.slip_from(place, 8) }
    outing.release()

    // Pointing finds a decoy within 4.2 units.
    for way in [vec2(4, 0), vec2(-4, 0), vec2(0, 4), vec2(0, -4)] {
      outing.point_at(place + way)
      expect outing.caption().contains("A decoy never")
    }

    tab.press("c")
    outing.twin.clear_decoys()
    expect_pond_in_place(edit outing)
    outing.tap_button("Close the score")
    expect tab.count(css(".score")) == 0 and tab.count(css(".dial .decoy")) == 0
  }
}

test "with the score closed, the sign that this is the past is on the screen and off the panels" {
  set_time_limit(8m)
  var outing = Outing(has_touch_screen: true)
  tab = outing.tab
  outing.pass_frames(44)
  for key in ["[", "[", "[", "[", "[", "[", "s"] { tab.press(key) }
  for (width, height) in windows() {
    tab.resize(width, height)
    expect tab.is_visible("In the past") and tab.is_visible("11 seconds ago")
    expect_panels_fit(tab, width, height)
  }
}

// All six can be read, and lie over neither the water nor each other.
fn expect_figures_on_the_bank(outing: Outing, edge: [Vec2]) {
  (tab, panel) = (outing.tab, outing.tab.bounding_box(css(".figures")))
  pixels = (edge + [Vec2.zero()]).map(at => outing.fit.pixel_of(at))
  expect not pixels.any(pixel => covers(panel, pixel))

  parts = tab.bounding_boxes(css(".figures dt, .figures dd"))
  expect parts.size == 12 and not tab.overflows_horizontally(css(".figures"))
  for k, part in parts {
    expect part.height >= 13 and covers(panel, (part.x + 0.1, part.y + 0.1))
    expect not parts[..k].any(other => other.overlaps(part))
  }
}

test "with the score open on a small upright phone, the figures are off the water" {
  set_time_limit(8m)
  var outing = Outing(has_touch_screen: true)
  (tab, edge) = (outing.tab, waterline())
  for key in ["s", "["] {
    tab.press(key)

    // The scales are those that the pond had while the figures lay over it.
    for (width, height, scale) in [(320, 568, 1.509), (390, 664, 2.075)] {
      outing.resize(width, height)
      outing.point_at(steady_caller_in(outing.twin).body.at)
      expect tab.is_visible("In the past") == (key == "[") and F64(outing.fit.scale) >= scale
      expect_figures_on_the_bank(outing, edge)
      expect_panels_fit(
        tab,
        width,
        height,
        more: if width == 320 { [".score"] } else { [".score", ".dial"] },
      )
    }
  }
}

test "in any upright window whose bank is 48 pixels wide beside the score, the figures are on it" {
  set_time_limit(8m)
  var outing = Outing(has_touch_screen: each(false, true)), narrow = 0
  edge = waterline()
  outing.tab.press("s")
  for (width, height) in windows().filter(((across, down)) => across < down)
      + [(360, 808), (1000, 1001)] {
    outing.resize(width, height)
    bank = F32(width) - outing.fit.middle.x - outing.fit.scale * 95.4 / 2
    if bank < 48 { narrow += 1 } else { expect_figures_on_the_bank(outing, edge) }
  }

  expect narrow <= 2
}

test "on a phone, a decoy's captions fit in their slot" {
  set_time_limit(8m)
  var outing = Outing(has_touch_screen: true)
  (tab, place) = (outing.tab, open_water_in(outing.twin))
  outing.tap(place)
  outing.press(place)
  for words in ["Hold it to wind it", "Let go when"] {
    for (width, height) in windows().filter(((across, down)) => min(across, down) <= 430) {
      tab.resize(width, height)
      lines = (tab.bounding_box(css(".caption")).height - 9.6) / 16.2
      expect outing.caption().contains(words) and (lines - lines.round()).abs() < 0.02
    }

    outing.pass_frames(2)
  }
}
