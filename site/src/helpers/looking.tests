// Looks at the picture, where the whole site shows as open_site leaves it.
import shading { Vec2, vec2 }
import test_tabs { BrowserTab, TestColor, css, wait }
import ./playing { scale }

// Drawing in software is slow, so it's only turned on for a look.
pub fn draw(tab: BrowserTab) {
  tab.set_gpu_drawing(true)
  wait(200ms)
  tab.set_gpu_drawing(false)
}

pub fn color_at(tab: BrowserTab, place: Vec2) -> TestColor {
  tab.color_at(css("canvas"), F64(place.x) * scale, F64(place.y) * scale)
}

// Whether any of a few pixels around a place passes a test.
pub fn shows_near(tab: BrowserTab, place: Vec2, is_wanted: fn(TestColor) -> Bool) -> Bool {
  for k in 0..9 {
    if is_wanted(color_at(tab, place + vec2(F32(k % 3 - 1), F32(k / 3 - 1)) * 0.6)) { return true }
  }

  false
}

// The colors at evenly spaced places along a line.
pub fn colors_along(tab: BrowserTab, from: Vec2, to: Vec2, count: Size) -> List<TestColor> {
  List.filled_by(count, k => color_at(tab, from.mix(to, F32(k) / F32(count))))
}

// The colors at ten by ten places in a rectangle.
pub fn colors_in(tab: BrowserTab, corner: Vec2, size: Vec2) -> List<TestColor> {
  List.filled_by(100, k => color_at(tab, corner + size.times(vec2(F32(k % 10), F32(k / 10))) / 10))
}

// Whether a dashed line runs north and south through a place.
pub fn shows_dashes(tab: BrowserTab, place: Vec2) -> Bool {
  colors_along(tab, place - vec2(0, 1), place + vec2(0, 1), 6).any(is_chalk)
}

// Whether fainter dashes do, on the bank. Even a little chalk makes its clay bluer.
pub fn shows_faint_dashes(tab: BrowserTab, place: Vec2) -> Bool {
  blues =
    colors_along(tab, place - vec2(0, 1), place + vec2(0, 1), 6).map(color => color.b).sorted()
  blues[5] > blues[0] + 20 and not shows_dashes(tab, place)
}

fn is_chalk(color: TestColor) -> Bool {
  color.r > 150 and color.g > 175 and color.b > 140 and color.g > color.r - 15
}

pub fn is_clay(color: TestColor) -> Bool { color.r > color.g + 15 and color.g > color.b + 15 }
pub fn is_green(color: TestColor) -> Bool { color.g > color.r + 10 and color.g > color.b + 20 }
pub fn is_water(color: TestColor) -> Bool { color.b > color.r + 20 and color.g > color.r + 15 }

pub fn is_gray(color: TestColor) -> Bool {
  (color.r - color.g).abs() < 15 and (color.g - color.b).abs() < 20 and color.g > 70
}

pub fn is_yellow(color: TestColor) -> Bool { color.r > 170 and color.g > 130 and color.b < 70 }
pub fn is_blue(color: TestColor) -> Bool { color.b > 170 and color.r < 90 }
pub fn is_red(color: TestColor) -> Bool { color.r > 2 * color.g and color.r > 150 }
pub fn brightness(color: TestColor) -> Int { (color.r + color.g + color.b) / 3 }

// Whether any of these colors is much brighter than the one before it.
pub fn is_streaked(colors: [TestColor]) -> Bool {
  any k in 1..colors.size { brightness(colors[k]) > brightness(colors[k - 1]) + 14 }
}
