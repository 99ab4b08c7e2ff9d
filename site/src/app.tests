import shading { vec2 }
import test_tabs { open_tab, wait }
import ./looking {
  brightness, color_at, draw, is_clay, is_gray, is_green, is_red, is_water, is_blue, open_site,
  is_yellow, point_at, shows_near,
}
import ./rules/layout { Layout }
import ./rules/yard { bay }

with test_tabs

test "the first screen shows the bank, the gravel, the bog and its pools" {
  set_time_limit(2m)
  tab = open_site()
  draw(tab)
  expect is_clay(color_at(tab, vec2(31, 50)))
  expect is_gray(color_at(tab, vec2(19, 48)))
  expect is_green(color_at(tab, vec2(92, 22)))
  expect is_water(color_at(tab, vec2(78, 38)))
}

test "each machine is drawn where it is, facing the right way, with its shadow" {
  set_time_limit(2m)
  tab = open_site()
  draw(tab)
  (hood, roof) = (vec2(0.8, -0.3), vec2(-0.8, 0))
  expect is_blue(color_at(tab, bay(2).place(hood)))
  expect is_gray(color_at(tab, bay(2).place(roof)))
  expect is_red(color_at(tab, Layout(1).wrecks[0].place(hood)))

  (shaded, sunny) = (bay(3).place(vec2(4.4, -1)), bay(3).place(vec2(6.5, -1)))
  expect brightness(color_at(tab, shaded)) < brightness(color_at(tab, sunny)) - 30
}

test "holding the pointer leads the machine there, and a key backs it away" {
  set_time_limit(2m)
  tab = open_site()
  goal = vec2(12.6, 16)
  point_at(tab, goal)
  tab.pointer_down()
  wait(3s)
  tab.pointer_up()
  draw(tab)
  expect shows_near(tab, goal, is_yellow)

  tab.key_down("down")
  wait(2s)
  tab.key_up("down")
  draw(tab)
  expect not shows_near(tab, goal, is_yellow) and shows_near(tab, bay(1).at, is_yellow)
}

test "the foreman's causeway appears where there was bog, and outlasts the loss of the GPU" {
  set_time_limit(2m)
  tab = open_site()
  draw(tab)
  expect is_green(color_at(tab, vec2(43, 19)))

  wait(28s)
  tab.lose_gpu(missing_for: 1s)
  wait(3s)
  draw(tab)
  expect shows_near(tab, vec2(43, 19), is_gray)
}

test "a browser with no GPU is told so" {
  tab = open_tab("/")
  wait(100ms)
  expect tab.is_visible("This page needs WebGPU.")
}
