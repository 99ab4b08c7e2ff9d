// The panels show whole and apart, in windows of any size.
import test_tabs { BrowserTab, css }
import ../helpers/measuring { is_inside, space_between, window_of }
import ../helpers/playing { open_site, sink_the_rest }

with test_tabs

// Each number is clear of its name, and much nearer to that than to anything of another gauge's.
fn expect_plain_gauges(tab: BrowserTab, width: Int, height: Int) {
  tab.resize(width, height)
  window = window_of(width, height)
  gauges = tab.bounding_boxes(css(".gauge"))
  names = tab.bounding_boxes(css(".gauge dt"))
  numbers = tab.bounding_boxes(css(".gauge dd:not(.bar)"))
  expect gauges.size == 3
  for i, gauge in gauges {
    expect is_inside(gauge, window) and is_inside(names[i], gauge) and is_inside(numbers[i], gauge)
    own_space = space_between(names[i], numbers[i])
    expect own_space >= 3.0
    for k, other in gauges {
      if k == i { continue }
      expect min(space_between(names[i], other), space_between(numbers[i], other))
        >= max(2.0 * own_space, 16.0)
    }
  }

  expect not tab.overflows_horizontally(css(".gauges"))
  for box in tab.bounding_boxes(css("button")) { expect is_inside(box, window) }
}

test "on a phone, each gauge's name and number are apart, and belong together" {
  set_time_limit(8m)
  expect_plain_gauges(open_site(), each(360, 380), 760)
}

test "the gauges are as plain at every greater width" {
  set_time_limit(8m)
  tab = open_site()
  for width in 361..=1401 by 20 { expect_plain_gauges(tab, width, 620) }
}

// Of the two verdicts, this one is the wider.
fn open_lost_site() -> BrowserTab {
  tab = open_site()
  tab.click("Fast")
  tab.click("Raise")
  sink_the_rest(tab)
  tab
}

test "on a phone that's held sideways, the verdict doesn't cover the rescue list" {
  set_time_limit(8m)
  tab = open_lost_site()
  tab.resize(667, 375)
  expect not tab.bounding_box(css(".verdict")).overlaps(tab.bounding_box(css(".roster")))
}

test "in any window, the verdict is in view and clear of the rescue list" {
  set_time_limit(8m)
  tab = open_lost_site()
  for height in [360, 620] {
    for width in 361..=1001 by 40 {
      tab.resize(width, height)
      verdict = tab.bounding_box(css(".verdict"))
      expect is_inside(verdict, tab.bounding_box(css(".stage")))
      expect not verdict.overlaps(tab.bounding_box(css(".roster")))
    }
  }
}
