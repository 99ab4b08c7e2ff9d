// The rescue list, the advice and the notices, which neither cover nor contradict each other.
import random
import test_tabs { BrowserTab, becomes_true, css, wait }
import ../game { Game }
import ../helpers/measuring { expect_apart }
import ../helpers/playing { open_site }
import ../helpers/reading { fresh_start, is_on, shown_site }
import ../helpers/sample_jobs { saved, with_value }

with test_tabs

fn expect_messages_apart(tab: BrowserTab) {
  expect_apart(tab, "main", ".roster, .advice, .toast, .dashboard")
}

test "on a phone, either way up, the messages show whole and apart" {
  set_time_limit(8m)
  tab = open_site()
  for (width, height) in [(640, 320), (640, 360), (667, 331), (844, 340), (360, 640)] {
    tab.resize(width, height)
    wait(2s)
    expect_messages_apart(tab)

    tab.press("f")
    wait(500ms)
    expect tab.count(css(".toast")) == 1
    expect_messages_apart(tab)

    for key in ["2", "f"] { tab.press(key) }
    wait(500ms)
    expect tab.has_text(css(".advice"), "it earns no stars")
    expect_messages_apart(tab)

    tab.press("shift+r")
    tab.click("Start again")
    wait(5s)
  }
}

// These are the least sizes, and both sides of those at which the layout changes.
const widths = [360, 390, 560, 561, 639, 640, 660, 661, 700, 760, 761, 844, 1000, 1240, 1241, 1920]
const heights = [320, 400, 599, 600, 640, 1080]

test "in any window, the longest advice and the longest notice show whole and apart" {
  set_time_limit(8m)
  var job = with_value(saved(Game(site: 3003)), "is_aided", "true")
  job = with_value(with_value(job, "worked", "60000"), "job.tick", "60000")
  tab = open_site(saved_job: job, has_touch_screen: each(false, true))
  tab.set_storage_full(true)
  tab.press("f")
  expect becomes_true(5s, () => tab.count(css(".toast")) == 1)
  wait(500ms)
  expect tab.has_text(css(".advice"), "take over and press")
    and tab.has_text(css(".advice"), "his job")
  for height in heights {
    for width in widths.filter(it => it >= 640 or height >= 640) {
      tab.resize(width, height)
      expect_messages_apart(tab)
      expect not tab.overflows_horizontally(css(".roster, .advice, .toast"))
    }
  }

  expect tab.count(css(".toast")) == 1
}

test "whatever is pressed, the page never says both that a job can earn stars and that it can't" {
  set_time_limit(8m)
  var rng = random.new(7), times_said = 0
  tab = open_site()
  for _ in 0..120 {
    tab.press(["f", "f", "f", "2", "shift+r", "shift+n"][rng.below(6)])
    if tab.count(css(".question")) == 1 { tab.click(css(".question .danger")) }
    wait(200ms)
    if tab.has_text(css("main"), "This job can earn stars") {
      times_said += 1
      expect tab.count(css(".no-stars")) == 0 and not is_on(tab, "Foreman")
    }
  }

  expect times_said > 10
}

test "the notice that a job can earn stars goes once the foreman drives it" {
  set_time_limit(8m)
  tab = open_site()
  wait(10s)
  tab.press("2")
  wait(300ms)
  expect tab.texts(css(".toast")) == ["{fresh_start} ×"]

  tab.press("f")
  wait(500ms)
  expect tab.has_text(css("main"), "it earns no stars")
  expect not tab.has_text(css("main"), "This job can earn stars")
}

test "the notice that a job can earn stars outlasts a skip, and goes after its five seconds" {
  set_time_limit(8m)
  tab = open_site()
  wait(10s)
  tab.press("f")
  wait(1s)
  tab.press("shift+n")
  expect tab.count(css("dialog")) == 0
  wait(3800ms)
  expect shown_site(tab) == "Site 2 · 0:03"
  expect tab.texts(css(".toast")) == ["{fresh_start} ×"]
  wait(700ms)
  expect tab.count(css(".toast")) == 0
}
