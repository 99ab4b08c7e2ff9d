// How the page takes the player's keys and pointers.
import test_tabs { css, open_tab, wait }
import ./looking { open_site }

with test_tabs

test "a tap that's over between two frames takes over from the foreman" {
  set_time_limit(8m)
  tab = open_site()
  tab.press("up")
  wait(1s)
  expect tab.attribute("Foreman", "aria-pressed") == "false"
}

// With no GPU the game never ticks, so these can't rely on being seen by a tick.
test "each of the machine's keys takes over at once" {
  tab = open_tab("/")
  tab.press(each("up", "down", "left", "right", "w", "a", "s", "d", "1", "2", "3", "c"))
  expect tab.attribute("Foreman", "aria-pressed") == "false"
}

test "so does a click or a touch on the ground" {
  tab = open_tab("/")
  each(tab.click(css("canvas")), tab.tap(css("canvas")))
  expect tab.attribute("Foreman", "aria-pressed") == "false"
}

test "no other key does" {
  tab = open_tab("/")
  tab.press(each("g", "z", "x", "q", "shift+r", "shift+n", "ctrl+s", "alt+left"))
  expect tab.attribute("Foreman", "aria-pressed") == "true"
}
