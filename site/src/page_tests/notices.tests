// The notice of a fresh start lasts its time, and never contradicts the advice.
import random
import test_tabs { css, wait }
import ../helpers/playing { open_site }
import ../helpers/reading { fresh_start, is_on, shown_site }

with test_tabs

test "whatever is pressed, the page never says both that a job can earn stars and that it can't" {
  set_time_limit(8m)
  var rng = random.new(7), times_said = 0
  tab = open_site()
  for _ in 0..120 {
    tab.press(["f", "f", "f", "2", "shift+r", "shift+n"][rng.below(6)])
    if tab.count(css(".question")) == 1 { tab.click(css(".question .danger")) }
    wait(200ms)
    if tab.has_text(css("main"), "This job can earn stars") {
      times_said += 1
      expect tab.count(css(".no-stars")) == 0 and not is_on(tab, "Foreman")
    }
  }

  expect times_said > 10
}

test "the notice that a job can earn stars goes once the foreman drives it" {
  set_time_limit(8m)
  tab = open_site()
  wait(10s)
  tab.press("2")
  wait(300ms)
  expect tab.texts(css(".toast")) == ["{fresh_start} ×"]

  tab.press("f")
  wait(500ms)
  expect tab.has_text(css("main"), "it earns no stars")
  expect not tab.has_text(css("main"), "This job can earn stars")
}

test "the notice that a job can earn stars outlasts a skip, and goes after its five seconds" {
  set_time_limit(8m)
  tab = open_site()
  wait(10s)
  tab.press("f")
  wait(1s)
  tab.press("shift+n")
  expect tab.count(css("dialog")) == 0
  wait(3800ms)
  expect shown_site(tab) == "Site 2 · 0:03"
  expect tab.texts(css(".toast")) == ["{fresh_start} ×"]
  wait(700ms)
  expect tab.count(css(".toast")) == 0
}
