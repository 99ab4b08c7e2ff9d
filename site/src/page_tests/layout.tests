// The panels show whole and apart, in windows of any size.
import test_tabs { BrowserTab, becomes_true, css, wait }
import ../game { Game }
import ../helpers/measuring { expect_apart, is_inside, space_between, window_of }
import ../helpers/playing { open_site, sink_the_rest }
import ../helpers/reading { fresh_start, notices }
import ../helpers/sample_jobs { nearly_won, saved, with_value }
import ../helpers/winning { finish, verdict, win }

with test_tabs

// Each number is clear of its name, and much nearer to that than to anything of another gauge's.
fn expect_plain_gauges(tab: BrowserTab, width: Int, height: Int) {
  tab.resize(width, height)
  window = window_of(width, height)
  gauges = tab.bounding_boxes(css(".gauge"))
  names = tab.bounding_boxes(css(".gauge dt"))
  numbers = tab.bounding_boxes(css(".gauge dd:not(.bar)"))
  expect gauges.size == 3
  for i, gauge in gauges {
    expect is_inside(gauge, window) and is_inside(names[i], gauge) and is_inside(numbers[i], gauge)
    own_space = space_between(names[i], numbers[i])
    expect own_space >= 3.0
    for k, other in gauges {
      if k == i { continue }
      expect min(space_between(names[i], other), space_between(numbers[i], other))
        >= max(2.0 * own_space, 16.0)
    }
  }

  expect not tab.overflows_horizontally(css(".gauges"))
  for box in tab.bounding_boxes(css("button")) { expect is_inside(box, window) }
}

test "on a phone, each gauge's name and number are apart, and belong together" {
  set_time_limit(8m)
  expect_plain_gauges(open_site(), each(360, 380), 760)
}

test "in any wider window than a phone's, each gauge's name and number belong together" {
  set_time_limit(8m)
  tab = open_site()
  for width in 361..=1401 by 20 { expect_plain_gauges(tab, width, 620) }
}

// Of the two verdicts, this one is the wider.
fn open_lost_site() -> BrowserTab {
  tab = open_site()
  tab.click("Fast")
  tab.click("Raise")
  sink_the_rest(tab)
  tab
}

test "on a phone that's held sideways, the verdict doesn't cover the rescue list" {
  set_time_limit(8m)
  tab = open_lost_site()
  tab.resize(667, 375)
  expect not tab.bounding_box(css(".verdict")).overlaps(tab.bounding_box(css(".roster")))
}

test "in any window, the verdict is in view and clear of the rescue list" {
  set_time_limit(8m)
  tab = open_lost_site()
  for height in [360, 620] {
    for width in 361..=1001 by 40 {
      tab.resize(width, height)
      box = tab.bounding_box(css(".verdict"))
      expect is_inside(box, tab.bounding_box(css(".stage")))
      expect not box.overlaps(tab.bounding_box(css(".roster")))
    }
  }
}

fn expect_plain_panels(tab: BrowserTab) {
  for (width, height) in [(360, 640), (390, 800), (580, 620), (667, 375), (780, 360), (1280, 800)] {
    tab.resize(width, height)
    expect_apart(tab, ".stage", ".roster, .verdict, .advice")
    expect_apart(tab, ".roster", ".roster :is(h1, .site p, button, dt, dd, li)")
    expect_apart(tab, ".verdict", ".verdict :is(h2, .stars, button, dt, dd, p)")
  }
}

test "on a phone, the figures, the targets and a verdict with its stars show whole and apart" {
  set_time_limit(8m)
  tab = open_site()
  win(tab, 3, 700, 60)
  win(tab, 3, 650, 50)
  expect verdict(tab)[3] == "You've beaten the time record and the gravel record."
  expect_plain_panels(tab)

  // This is the longest that a verdict gets.
  finish(tab, saved(nearly_won(1)))
  tab.press("f")
  expect_plain_panels(tab)
}

fn expect_messages_apart(tab: BrowserTab) {
  expect_apart(tab, "main", ".roster, .advice, .toast, .dashboard")
}

test "on a phone, either way up, the messages show whole and apart" {
  set_time_limit(8m)
  tab = open_site()
  for (width, height) in [(640, 320), (640, 360), (667, 331), (844, 340), (360, 640)] {
    tab.resize(width, height)
    wait(2s)
    expect_messages_apart(tab)

    tab.press("f")
    wait(500ms)
    expect tab.count(css(".toast")) == 1
    expect_messages_apart(tab)

    for key in ["2", "f"] { tab.press(key) }
    wait(500ms)
    expect tab.has_text(css(".advice"), "it earns no stars")
    expect_messages_apart(tab)

    tab.press("shift+r")
    tab.click("Start again")
    wait(5s)
  }
}

test "the notice and the advice both show whole, on a phone and in any wider window" {
  set_time_limit(8m)
  tab = open_site()
  wait(1s)
  tab.press("f")
  wait(1s)
  for width in 360..=1000 by 20 {
    tab.resize(width, 640)
    expect notices(tab, fresh_start) == 1
    expect_messages_apart(tab)
  }
}

// These are the least sizes, and both sides of those at which the layout changes.
const widths = [360, 390, 560, 561, 639, 640, 660, 661, 700, 760, 761, 844, 1000, 1240, 1241, 1920]
const heights = [320, 400, 599, 600, 640, 1080]

test "in any window, the longest advice and the longest notice show whole and apart" {
  set_time_limit(8m)
  var job = with_value(saved(Game(site: 3003)), "is_aided", "true")
  job = with_value(with_value(job, "worked", "60000"), "job.tick", "60000")
  tab = open_site(saved_job: job, has_touch_screen: each(false, true))
  tab.set_storage_full(true)
  tab.press("f")
  expect becomes_true(5s, () => tab.count(css(".toast")) == 1)
  wait(500ms)
  expect tab.has_text(css(".advice"), "take over and press")
    and tab.has_text(css(".advice"), "his job")
  for height in heights {
    for width in widths.filter(it => it >= 640 or height >= 640) {
      tab.resize(width, height)
      expect_messages_apart(tab)
      expect not tab.overflows_horizontally(css(".roster, .advice, .toast"))
    }
  }

  expect tab.count(css(".toast")) == 1
}
