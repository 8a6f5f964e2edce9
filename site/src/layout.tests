// Where the panels and the pond are, in windows of every size.
import test_tabs { css }
import ./outing { Outing }

with test_tabs

test "on a touch screen, the buttons cover neither the dial nor the caption" {
  set_time_limit(8m)
  tab = Outing(has_touch_screen: true).tab
  for (width, height, part) in [(320, 568, ".dial"), (360, 640, ".dial"), (780, 360, ".caption")] {
    tab.resize(width, height)
    expect not tab.bounding_box(css(".controls")).overlaps(tab.bounding_box(css(part)))
  }
}
