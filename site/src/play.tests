// How the page takes the player's keys and pointers.
import test_tabs { wait }
import ./looking { open_site }

with test_tabs

test "a tap that's over between two frames takes over from the foreman" {
  set_time_limit(8m)
  tab = open_site()
  tab.press("up")
  wait(1s)
  expect tab.attribute("Foreman", "aria-pressed") == "false"
}
