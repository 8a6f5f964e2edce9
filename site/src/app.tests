// These open the page on a GPU, and look in its picture. The same seed always gives the same night,
// so a twin of the page's pond says where to look.
import shading { Vec2, direction, vec2 }
import test_tabs { BrowserTab, TestColor, css, open_blank_tab, open_tab, role, wait }

with test_tabs

// In a window of this size, the pond has four pixels to a unit, and its middle is in the middle.
const width = 640
const height = 400

fn open_pond() -> BrowserTab {
  tab = open_blank_tab()
  tab.add_gpu()
  tab.resize(width, height)
  tab.visit("/")
  wait(50ms)
  tab
}

fn color_at(tab: BrowserTab, at: Vec2) -> TestColor {
  tab.color_at(css("canvas"), F64(at.x) * 4 + F64(width / 2), F64(at.y) * 4 + F64(height / 2))
}

fn is_leaf(color: TestColor) -> Bool { color.g > 40 and color.g > color.b + 10 }

test "the pond is dark blue water, with a moon in it and a green leaf at each pad" {
  set_time_limit(2m)
  tab = open_pond()
  water = color_at(tab, vec2(-12, 24))
  expect water.r < water.g < water.b < 60
  expect color_at(tab, vec2(36, -19)).b > 150
  for pad in Pond(1).habitat.pads {
    expect is_leaf(color_at(tab, pad.at - direction(pad.angle) * 3))
  }
}

test "a browser without WebGPU is told so" {
  tab = open_tab("/")
  expect tab.texts(role(:alert)) == ["This pond needs a browser with WebGPU."]
}
