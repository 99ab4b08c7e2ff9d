// The question that's asked before the player's site is thrown away.
import test_tabs { css, wait }
import ./looking { open_site }

with test_tabs

test "one click doesn't throw away the player's site" {
  set_time_limit(8m)
  tab = open_site()
  wait(3500ms)
  tab.press("2")
  each(
    tab.click("Skip this site"),
    tab.click("Start this site again"),
    tab.press("shift+n"),
    tab.press("shift+r"),
  )
  expect tab.texts(css(".site p")) == ["Site 1 · 0:03"]
}
