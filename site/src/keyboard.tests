// Whatever a mouse can do to the pond or find out about it, a keyboard can too.
import test_tabs { css }
import ./outing { Outing }

with test_tabs

test "the keys alone can drop a decoy in a chosen place" {
  set_time_limit(8m)
  tab = Outing().tab
  for _ in 0..12 { tab.press("left") }
  tab.press("space")
  expect tab.count(css(".dial .decoy")) == 1 and tab.has_text(css(".caption"), "A decoy")
}
