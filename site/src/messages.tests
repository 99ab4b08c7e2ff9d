// The rescue list, the advice and the notices, which neither cover nor contradict each other.
import test_tabs { BrowserTab, css, wait }
import ./looking { expect_apart, open_site }

with test_tabs

fn expect_messages_apart(tab: BrowserTab) {
  expect_apart(tab, "main", ".roster, .advice, .toast, .dashboard")
}

test "on a phone, either way up, the messages show whole and apart" {
  set_time_limit(8m)
  tab = open_site()
  for (width, height) in [(640, 320), (640, 360), (667, 331), (844, 340), (360, 640)] {
    tab.resize(width, height)
    wait(2s)
    expect_messages_apart(tab)

    tab.press("f")
    wait(500ms)
    expect tab.count(css(".toast")) == 1
    expect_messages_apart(tab)

    for key in ["2", "f"] { tab.press(key) }
    wait(500ms)
    expect tab.has_text(css(".advice"), "it earns no stars")
    expect_messages_apart(tab)

    tab.press("shift+r")
    tab.click("Start again")
    wait(5s)
  }
}

test "the notice that a job can earn stars goes once the foreman drives it" {
  set_time_limit(8m)
  tab = open_site()
  wait(10s)
  tab.press("2")
  wait(300ms)
  expect tab.has_text(css("main"), "This job can earn stars")

  tab.press("f")
  wait(500ms)
  expect tab.has_text(css("main"), "it earns no stars")
  expect not tab.has_text(css("main"), "This job can earn stars")
}
