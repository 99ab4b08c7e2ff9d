// Helpers for tests that look at the picture.
import shading { Vec2, vec2 }
import test_tabs { BoundingBox, BrowserTab, TestColor, css, open_blank_tab, wait }

// The window is sized so that the whole site shows, at exactly this many pixels to a cell. That
// leaves the machines clear of the panels, so the camera stays put. Only half as many are drawn.
const scale = 12

// A `pixel_ratio` of 2 shows things that are only a fraction of a cell across.
pub fn open_site(
  pixel_ratio: F64 = 1.0,
  saved_job: Str? = none,
  browser: Str = "tab",
  has_touch_screen: Bool = false,
) -> BrowserTab {
  tab = open_blank_tab(browser: browser)
  if has_touch_screen { tab.add_touch_screen() }
  if saved_job is not none { tab.store(:local, "job", saved_job) }
  tab.add_gpu()
  tab.resize(104 * scale, 60 * scale, pixel_ratio: 0.5)
  tab.set_frame_rate(10)
  tab.set_gpu_drawing(false)
  tab.visit("/")

  // The dashboard needs room too.
  dashboard = tab.bounding_box(css(".dashboard")).height.ceil().to_int_clamped(0, 500)
  tab.resize(104 * scale, 60 * scale + dashboard, pixel_ratio: pixel_ratio / 2.0)
  tab
}

// Drawing in software is slow, so it's only turned on for a look.
pub fn draw(tab: BrowserTab) {
  tab.set_gpu_drawing(true)
  wait(200ms)
  tab.set_gpu_drawing(false)
}

pub fn color_at(tab: BrowserTab, place: Vec2) -> TestColor {
  tab.color_at(css("canvas"), F64(place.x) * scale, F64(place.y) * scale)
}

pub fn point_at(tab: BrowserTab, place: Vec2) {
  tab.point_at(css("canvas"), F64(place.x) * scale, F64(place.y) * scale)
}

pub fn finger_at(tab: BrowserTab, place: Vec2, finger: Int = 1) {
  tab.finger_down(css("canvas"), F64(place.x) * scale, F64(place.y) * scale, finger: finger)
}

pub fn slide_finger_to(tab: BrowserTab, place: Vec2) {
  tab.finger_move(css("canvas"), F64(place.x) * scale, F64(place.y) * scale)
}

// Whether any of a few pixels around a place passes a test.
pub fn shows_near(tab: BrowserTab, place: Vec2, is_wanted: fn(TestColor) -> Bool) -> Bool {
  for k in 0..9 {
    if is_wanted(color_at(tab, place + vec2(F32(k % 3 - 1), F32(k / 3 - 1)) * 0.6)) { return true }
  }

  false
}

// The colors at evenly spaced places along a line.
pub fn colors_along(tab: BrowserTab, from: Vec2, to: Vec2, count: Size) -> List<TestColor> {
  List.filled_by(count, k => color_at(tab, from.mix(to, F32(k) / F32(count))))
}

// The colors at ten by ten places in a rectangle.
pub fn colors_in(tab: BrowserTab, corner: Vec2, size: Vec2) -> List<TestColor> {
  List.filled_by(100, k => color_at(tab, corner + size.times(vec2(F32(k % 10), F32(k / 10))) / 10))
}

// Whether a dashed line runs north and south through a place.
pub fn shows_dashes(tab: BrowserTab, place: Vec2) -> Bool {
  colors_along(tab, place - vec2(0, 1), place + vec2(0, 1), 6).any(is_chalk)
}

// Whether fainter dashes do, on the bank. Even a little chalk makes its clay bluer.
pub fn shows_faint_dashes(tab: BrowserTab, place: Vec2) -> Bool {
  blues =
    colors_along(tab, place - vec2(0, 1), place + vec2(0, 1), 6).map(color => color.b).sorted()
  blues[5] > blues[0] + 20 and not shows_dashes(tab, place)
}

fn is_chalk(color: TestColor) -> Bool {
  color.r > 150 and color.g > 175 and color.b > 140 and color.g > color.r - 15
}

pub fn is_clay(color: TestColor) -> Bool { color.r > color.g + 15 and color.g > color.b + 15 }
pub fn is_green(color: TestColor) -> Bool { color.g > color.r + 10 and color.g > color.b + 20 }
pub fn is_water(color: TestColor) -> Bool { color.b > color.r + 20 and color.g > color.r + 15 }

pub fn is_gray(color: TestColor) -> Bool {
  (color.r - color.g).abs() < 15 and (color.g - color.b).abs() < 20 and color.g > 70
}

pub fn is_yellow(color: TestColor) -> Bool { color.r > 170 and color.g > 130 and color.b < 70 }
pub fn is_blue(color: TestColor) -> Bool { color.b > 170 and color.r < 90 }
pub fn is_red(color: TestColor) -> Bool { color.r > 2 * color.g and color.r > 150 }
pub fn brightness(color: TestColor) -> Int { (color.r + color.g + color.b) / 3 }

// Whether any of these colors is much brighter than the one before it.
pub fn is_streaked(colors: [TestColor]) -> Bool {
  any k in 1..colors.size { brightness(colors[k]) > brightness(colors[k - 1]) + 14 }
}

pub fn is_inside(inner: BoundingBox, outer: BoundingBox) -> Bool {
  outer.x <= inner.x
    and inner.x + inner.width <= outer.x + outer.width
    and outer.y <= inner.y
    and inner.y + inner.height <= outer.y + outer.height
}

// The pixels between two boxes, across or down. It's negative if they overlap.
pub fn space_between(a: BoundingBox, b: BoundingBox) -> F64 {
  across = max(b.x - a.x - a.width, a.x - b.x - b.width)
  down = max(b.y - a.y - a.height, a.y - b.y - b.height)
  max(across, down)
}

pub fn shown_site(tab: BrowserTab) -> Text { tab.texts(css(".site p"))[0] }

pub fn is_on(tab: BrowserTab, button: Str) -> Bool {
  tab.attribute(button, "aria-pressed") == "true"
}

pub fn hold(tab: BrowserTab, key: Str, time: Duration) {
  tab.key_down(key)
  wait(time)
  tab.key_up(key)
}

// Each of the parts lies inside the whole, and none overlaps another.
pub fn expect_apart(tab: BrowserTab, whole: Str, parts: Str) {
  (outer, boxes) = (tab.bounding_box(css(whole)), tab.bounding_boxes(css(parts)))
  expect not tab.overflows_horizontally(css(whole))
  for k, box in boxes {
    expect is_inside(box, outer) and boxes[..k].all(other => not box.overlaps(other))
  }
}
