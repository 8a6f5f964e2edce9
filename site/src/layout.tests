// Where the panels and the pond are, in windows of every size.
import test_tabs { BoundingBox, BrowserTab, css }
import ./outing { Outing }

with test_tabs

test "on a touch screen, the buttons cover neither the dial nor the caption" {
  set_time_limit(8m)
  tab = Outing(has_touch_screen: true).tab
  for (width, height, part) in [(320, 568, ".dial"), (360, 640, ".dial"), (780, 360, ".caption")] {
    tab.resize(width, height)
    expect not tab.bounding_box(css(".controls")).overlaps(tab.bounding_box(css(part)))
  }
}

test "on the narrowest phone, the buttons don't cover the dial" {
  set_time_limit(8m)
  tab = Outing().tab
  tab.resize(320, 568)
  expect not tab.bounding_box(css(".controls")).overlaps(tab.bounding_box(css(".dial")))
}

// Common windows, and those on each side of a change in the styles. A row has a shorter side, and
// the longer ones to try with it.
const sides: List<(Int, List<Int>)> = [
  (320, [568, 639, 640]),
  (336, [568]),
  (337, [568]),
  (344, [882]),
  (360, [568, 601, 640, 780]),
  (375, [568]),
  (376, [568]),
  (390, [664, 844]),
  (400, [640]),
  (430, [568, 859, 860, 932]),
  (431, [568, 932]),
  (513, [705]),
  (600, [641]),
  (768, [1024]),
  (801, [960, 961]),
  (1080, [1920]),
]

// Each of those, each way round.
fn windows() -> List<(Int, Int)> {
  sides.flat_map(((short, longs)) => longs.flat_map(long => [(short, long), (long, short)]))
}

// The two longest captions are a caller's and a silent male's. This holds one of them still.
fn show_long_caption(edit outing: Outing, is_calling: Bool) {
  twin = outing.twin
  male = twin.males.first_where(
    male => (male.role is :calling) == is_calling and twin.habitat.roster.reserve_of(male.id) >= 10
  )

  outing.touch(male?.body.at else panic("the night begins with both kinds"))
  outing.tab.cancel_touch()
  outing.tab.press("p")
}

fn expect_panels_fit(tab: BrowserTab, width: Int, height: Int) {
  boxes = ["main > header", ".figures", ".dial", ".caption", ".controls"].map(
    part => tab.bounding_box(css(part))
  )
  for k, box in boxes {
    expect box.x >= 0 and box.x + box.width <= F64(width)
    expect box.y >= 0 and box.y + box.height <= F64(height)
    expect not boxes[..k].any(other => other.overlaps(box))
  }
}

test "the panels stay on the screen and off each other, from a small phone to a desktop" {
  set_time_limit(8m)
  has_touch_screen = each(false, true)
  var outing = Outing(has_touch_screen: has_touch_screen)
  tab = outing.tab
  show_long_caption(edit outing, each(false, true))
  for (width, height) in windows() {
    tab.resize(width, height)
    expect tab.texts(css(".caption"))[0].size == 80
    expect_panels_fit(tab, width, height)

    panel = tab.bounding_box(css(".controls"))
    for button in tab.bounding_boxes(css(".controls button")) {
      if has_touch_screen { expect min(button.width, button.height) >= 44 }
      expect panel.x <= button.x and button.x + button.width <= panel.x + panel.width
    }
  }
}

fn covers(box: BoundingBox, pixel: (F64, F64)) -> Bool {
  box.x <= pixel.0 <= box.x + box.width and box.y <= pixel.1 <= box.y + box.height
}

test "on a phone on its side, no caller is under the buttons" {
  set_time_limit(8m)
  var outing = Outing(has_touch_screen: true)
  outing.resize(780, 360)
  outing.pass_frames(160)
  buttons = outing.tab.bounding_box(css(".controls"))
  for male in outing.twin.males.filter(male => male.role is :calling) {
    expect not covers(buttons, outing.fit.pixel_of(male.body.at))
  }
}
