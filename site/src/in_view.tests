// The machines show whole in the picture, whatever the window's size.
import test_tabs { BrowserTab, TestColor, css, wait }
import ./looking { draw, hold, is_red, is_yellow, open_site }

with test_tabs

// Whether a panel has a color anywhere under it.
fn hides(tab: BrowserTab, panel: Str, is_paint: fn(TestColor) -> Bool) -> Bool {
  box = tab.bounding_box(css(panel))
  for k in 0..600 {
    (across, down) = (F64(k % 50) / 50.0, F64(k / 50) / 12.0)
    color = tab.color_at(css("canvas"), box.x + across * box.width, box.y + down * box.height)
    if is_paint(color) { return true }
  }

  false
}

test "on a phone, Mabel doesn't begin under the rescue list" {
  set_time_limit(8m)
  tab = open_site()
  tab.resize(360, 640)
  tab.press("f")
  wait(2s)
  draw(tab)
  expect not hides(tab, ".roster", is_red)
}

test "on a phone, Gus doesn't back up under the advice" {
  set_time_limit(8m)
  tab = open_site()
  tab.resize(390, 844)
  wait(31s)
  hold(tab, "down", 3600ms)
  wait(2s)
  draw(tab)
  expect tab.has_text(css(".advice"), "it earns no stars") and not hides(tab, ".advice", is_yellow)
}
