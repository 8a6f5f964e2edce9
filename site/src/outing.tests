// Helpers for tests that open the page on a GPU, and look in its picture. The same seed always
// gives the same night, so a twin of the page's pond, kept in step with it, says where to look.
import math { tau }
import shading { Rgb, Vec2, direction, rgb, vec2, vec3 }
import test_tabs { BoundingBox, BrowserTab, css, open_blank_tab, wait }
import ./draw/eddy
import ./pond/helpers { open_water }
import ./pond/pads { room_at }
import ./pond/pond { Pond }

// In a window of this size, the pond has six pixels to a unit, and its middle is in the middle.
const width = 960
const height = 600

// Where the pond should be in the window. `middle` is in pixels, and `scale` in pixels to a unit.
pub data Fit { middle: Vec2, scale: F32, is_turned: Bool }

pub fn Fit.pixel_of(self, at: Vec2) -> (F64, F64) {
  pixel = @middle + (if @is_turned { vec2(at.y, at.x) } else { at }) * @scale
  (F64(pixel.x), F64(pixel.y))
}

pub fn whole_window(across: Int, down: Int) -> Fit {
  scale = min(F32(max(across, down)) / 160, F32(min(across, down)) / 100)
  Fit { middle: vec2(F32(across), F32(down)) / 2, scale, is_turned: down > across }
}

pub type Device = mouse | finger

// `presses_with` begins as a finger on a touch screen, and as the mouse elsewhere.
pub data Outing { tab: BrowserTab, twin: Pond, window: (Int, Int), fit: Fit, presses_with: Device }

// It runs at four frames a second, and only draws when it's asked to look.
pub fn Outing.new(has_touch_screen: Bool = false) -> Outing {
  tab = open_blank_tab()
  tab.add_gpu()
  if has_touch_screen { tab.add_touch_screen() }
  tab.resize(width, height)
  tab.set_frame_rate(4)
  tab.set_gpu_drawing(false)
  tab.visit("/")
  var outing = Outing {
    tab,
    twin: Pond(1),
    window: (width, height),
    fit: whole_window(width, height),
    presses_with: if has_touch_screen { :finger } else { :mouse },
  }

  outing.pass_frames(1)
  outing
}

// A decoy was dropped at the pixel (336, 300), and has been pressed since tick 240.
pub fn holding_at_280(has_touch_screen: Bool = false) -> Outing {
  var outing = Outing(has_touch_screen: has_touch_screen)
  outing.tap(open_water)
  outing.play_to(240)
  outing.press(open_water)
  outing.play_to(280)
  outing
}

// ## Time passing

pub fn Outing.tick(self) -> Int {
  @tab.attribute(css("canvas"), "data-tick")?.to_int() else panic("the page has no clock")
}

pub fn Outing.pass_frames(edit self, count: Int) {
  wait(250ms * count)
  tick = @tick()
  while @twin.habitat.now < tick { @twin.step() }
}

// The last few ticks go by one to a frame.
pub fn Outing.play_to(edit self, tick: Int) {
  @pass_frames((tick - @tick()) / 15)
  @tab.set_frame_rate(60)
  while @tick() < tick { wait(8ms) }
  @tab.set_frame_rate(4)
  @pass_frames(0)
  expect @tick() == tick
}

// Draws the next frame.
pub fn Outing.look(edit self) {
  @tab.set_gpu_drawing(true)
  @pass_frames(1)
  @tab.set_gpu_drawing(false)
}

// Draws the first frame in which `is_ready` holds of the pond.
pub fn Outing.look_when(edit self, is_ready: fn(Pond) -> Bool) {
  var ahead = copy @twin
  for frame in 0..600 {
    for _ in 0..15 { ahead.step() }
    if is_ready(ahead) {
      @pass_frames(frame)
      @look()
      return
    }
  }

  panic("the pond never came to that")
}

// ## The window

pub fn Outing.resize(edit self, across: Int, down: Int) {
  @tab.resize(across, down)
  @window = (across, down)
  @find_pond()
}

// Opening or closing the score shifts the pond, so call this before aiming at a place in it again.
pub fn Outing.find_pond(edit self) {
  (across, down) = @window
  @fit = whole_window(across, down)
  if min(across, down) > 430 and @tab.count(css(".score")) == 0 { return }

  // On a phone, or beside the score, the water is 161.4 by 95.4 units, and just fills its room.
  box = @tab.bounding_box(css(".room"))
  room = vec2(F32(box.width), F32(box.height))
  scales = room / (if @fit.is_turned { vec2(95.4, 161.4) } else { vec2(161.4, 95.4) })
  (@fit.middle, @fit.scale) = (vec2(F32(box.x), F32(box.y)) + room / 2, min(scales.x, scales.y))
}

pub fn covers(box: BoundingBox, pixel: (F64, F64)) -> Bool {
  box.x <= pixel.0 <= box.x + box.width and box.y <= pixel.1 <= box.y + box.height
}

// ## Pointing and pressing

// Pointing is always by the mouse, even on a touch screen.
pub fn Outing.point_at(edit self, at: Vec2) {
  @move_on(:mouse, "canvas", @fit.pixel_of(at))
  @twin.move_hand(at)
}

pub fn Outing.press(edit self, at: Vec2) {
  @press_on("canvas", @fit.pixel_of(at))
  @twin.press(at)
}

pub fn Outing.move_to(edit self, at: Vec2) {
  @move_on(@presses_with, "canvas", @fit.pixel_of(at))
  @twin.move_hand(at)
}

pub fn Outing.release(edit self) {
  match @presses_with {
    :mouse => @tab.pointer_up()
    :finger => @tab.finger_up()
  }

  @twin.release()
}

pub fn Outing.tap(edit self, at: Vec2) {
  @press(at)
  @release()
}

// These go by the window's pixels, whatever is there, and the twin isn't told of them.
pub fn Outing.press_pixel(self, pixel: (F64, F64)) { @press_on("html", pixel) }

pub fn Outing.move_to_pixel(self, pixel: (F64, F64)) { @move_on(@presses_with, "html", pixel) }

pub fn Outing.tap_pixel(edit self, pixel: (F64, F64)) {
  @press_pixel(pixel)
  @release()
}

// Moves a press to this many pixels right of a place. The twin's hand stays where it was.
pub fn Outing.slip_from(self, at: Vec2, pixels: F64) {
  (x, y) = @fit.pixel_of(at)
  @move_to_pixel((x + pixels, y))
}

pub fn Outing.tap_button(self, label: Str) {
  match @presses_with {
    :mouse => @tab.click(label)
    :finger => @tab.tap(label)
  }
}

// The test fails if something else covers the element at that pixel.
fn Outing.press_on(self, element: Str, pixel: (F64, F64)) {
  match @presses_with {
    :mouse => {
      @tab.point_at(css(element), pixel.0, pixel.1)
      @tab.pointer_down()
    }
    :finger => @tab.finger_down(css(element), pixel.0, pixel.1)
  }
}

fn Outing.move_on(self, device: Device, element: Str, pixel: (F64, F64)) {
  match device {
    :mouse => @tab.point_at(css(element), pixel.0, pixel.1)
    :finger => @tab.finger_move(css(element), pixel.0, pixel.1)
  }
}

// ## The score

// The middle of one of the score's columns, from the top left of its drawing, which is 63 wide.
pub fn Outing.pixel_of_column(self, column: Int) -> (F64, F64) {
  box = @tab.bounding_box(css(".staff"))
  ((F64(column) + 0.5) * box.width / 63.0, box.height / 2.0)
}

pub fn Outing.point_at_column(self, column: Int) {
  (x, y) = @pixel_of_column(column)
  @tab.point_at(css(".staff"), x, y)
}

pub fn Outing.click_column(self, column: Int) {
  @point_at_column(column)
  @tab.pointer_down()
  @tab.pointer_up()
}

pub fn Outing.reading(self) -> Text { @tab.texts(css(".reading")).join("") }

// What it says of the round from this tick, after how long ago that was. The first column has to be
// the round from tick 120.
pub fn Outing.reading_of(self, tick: Int) -> Text {
  @point_at_column(tick / 120 - 1)
  @reading().cut_text(": ").1 else panic("it says how long ago")
}

// Whether the round's only white mark is at this moment.
pub fn Outing.has_white_mark(self, round: Int, moment: Int) -> Bool {
  mark = css("[data-round='{round}'] [fill='rgb(255 255 255)']")
  @tab.count(mark) == 1 and @tab.attribute(mark, "y") == "{F64(18 + moment) - 1.25}"
}

// ## The other panels

pub const winding_caption = "You're winding this decoy. Let go when it should call."

// It's empty if none shows, as in a small window once the viewer has pressed the pond and points at
// nothing.
pub fn Outing.caption(self) -> Text { @tab.texts(css(".caption")).join("") }

pub fn Outing.is_in_the_past(self) -> Bool {
  @tab.is_visible("In the past") and @tab.is_visible("Play")
}

// Whether the dial's only decoy is at this moment. Each is three degrees, clockwise from the top.
pub fn Outing.has_decoy_dot(self, moment: Int) -> Bool {
  [some(x), some(y)] = ["cx", "cy"].map(name => @tab.attribute(css(".decoy"), name)?.to_float())
    else panic("they're numbers")
  dot = vec2(F32(x), F32(y)).normalize_or_zero()
  dot.dot(direction(F32(moment * 3 - 90).to_radians())) > 0.999
}

// ## The picture

// Each channel is from 0.0 to 1.0, as the screen shows it.
pub fn Outing.color_at(self, at: Vec2) -> Rgb {
  (x, y) = @fit.pixel_of(at)
  color = @tab.color_at(css("canvas"), x, y)
  rgb(F32(color.r), F32(color.g), F32(color.b)) / 255
}

// The ring around a frog who's followed. A ripple or a petal may be as pale in places, but not all
// the way around.
pub fn Outing.has_ring(self, middle: Vec2) -> Bool {
  List
    .filled_by(8, k => middle + direction(F32(k) * tau / 8) * 5.4)
    .all(at => whiteness(@color_at(at)) > 0.3)
}

// Most of the eddy's bright flecks that are clear of the pads show in the picture.
pub fn Outing.expect_foam(self) {
  hand = @twin.hand else panic("it's pressed")
  flecks = eddy.streaks(hand, @twin.habitat.time())
    .filter(fleck => fleck.color.b > 0.35 and room_at(fleck.from, @twin.habitat.pads) > 2)
  expect flecks.size >= 8
  expect flecks[..8].count(fleck => @color_at(fleck.from.mix(fleck.to, 0.5)).g > 0.35) >= 6
}

pub fn brightness(color: Rgb) -> F32 { max(color.r, max(color.g, color.b)) }

// A passing ripple is bright too, but not in every channel.
pub fn whiteness(color: Rgb) -> F32 { min(color.r, min(color.g, color.b)) }

pub fn is_leaf(color: Rgb) -> Bool { 0.1 < color.g < 0.4 and color.g > max(color.r, color.b) }

// Whether a color on the screen is bright, and has about the hue of this light.
pub fn glows_like(color: Rgb, light: Rgb) -> Bool {
  brightness(color) > 0.4 and tint(color).dot(tint(light.to_srgb())) > 0.85
}

// Which way a color leans from gray.
fn tint(color: Rgb) -> shading.Vec3 {
  (vec3(color.r, color.g, color.b) - (color.r + color.g + color.b) / 3).normalize_or_zero()
}
