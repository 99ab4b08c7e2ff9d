// Opens the page, and works its keys and pointers.
import shading { Vec2, vec2 }
import test_tabs { BrowserTab, becomes_true, css, open_blank_tab, wait }

// The window is sized so that the whole site shows, at exactly this many pixels to a cell. That
// leaves the machines clear of the panels, so the camera stays put. Only half as many are drawn.
pub const scale = 12

// A `pixel_ratio` of 2 shows things that are only a fraction of a cell across.
pub fn open_site(
  pixel_ratio: F64 = 1.0,
  saved_job: Str? = none,
  browser: Str = "tab",
  has_touch_screen: Bool = false,
) -> BrowserTab {
  tab = open_blank_tab(browser: browser)
  if has_touch_screen { tab.add_touch_screen() }
  if saved_job is not none { tab.store(:local, "job", saved_job) }
  tab.add_gpu()
  tab.resize(104 * scale, 60 * scale, pixel_ratio: 0.5)
  tab.set_frame_rate(10)
  tab.set_gpu_drawing(false)
  tab.visit("/")

  // The dashboard needs room too.
  dashboard = tab.bounding_box(css(".dashboard")).height.ceil().to_int_clamped(0, 500)
  tab.resize(104 * scale, 60 * scale + dashboard, pixel_ratio: pixel_ratio / 2.0)
  tab
}

pub fn hold_key(tab: BrowserTab, key: Str, time: Duration) {
  tab.key_down(key)
  wait(time)
  tab.key_up(key)
}

pub fn point_at(tab: BrowserTab, place: Vec2) {
  tab.point_at(css("canvas"), F64(place.x) * scale, F64(place.y) * scale)
}

pub fn finger_at(tab: BrowserTab, place: Vec2, finger: Int = 1) {
  tab.finger_down(css("canvas"), F64(place.x) * scale, F64(place.y) * scale, finger: finger)
}

pub fn slide_finger_to(tab: BrowserTab, place: Vec2) {
  tab.finger_move(css("canvas"), F64(place.x) * scale, F64(place.y) * scale)
}

// Leads the driven machine into the bog, and lets go once it has sunk. This and the next need Fast
// on, and the blade raised.
pub fn sink_one(tab: BrowserTab) {
  stuck = tab.count(css("li.sunk"))
  point_at(tab, vec2(60, 56))
  tab.pointer_down()
  expect becomes_true(10s, () => tab.count(css("li.sunk")) == stuck + 1)
  tab.pointer_up()
}

pub fn sink_the_rest(tab: BrowserTab) {
  while tab.count(css("li.sunk")) < 4 { sink_one(tab) }
}

// This hurries him along with Fast, and then switches that off.
pub fn let_foreman_win(tab: BrowserTab) {
  tab.press("x")
  expect becomes_true(30s, () => tab.is_visible("Next site"))
  tab.press("x")
}
