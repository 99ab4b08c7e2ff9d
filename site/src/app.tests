import shading { vec2 }
import test_tabs { open_tab, wait }
import ./looking { color_at, draw, is_clay, is_gray, is_green, is_water, open_site }

with test_tabs

test "the first screen shows the bank, the gravel, the bog and its pools" {
  set_time_limit(2m)
  tab = open_site()
  draw(tab)
  expect is_clay(color_at(tab, vec2(31, 50)))
  expect is_gray(color_at(tab, vec2(19, 48)))
  expect is_green(color_at(tab, vec2(92, 22)))
  expect is_water(color_at(tab, vec2(78, 38)))
}

test "a browser with no GPU is told so" {
  tab = open_tab("/")
  wait(100ms)
  expect tab.is_visible("This page needs WebGPU.")
}
