// The sheet that explains how to play.
import test_tabs { BrowserTab, css, open_tab, role, wait }
import ../helpers/measuring { is_inside }
import ../helpers/playing { open_site }
import ../helpers/reading { shown_site }

with test_tabs

test "the game waits while the help is open" {
  set_time_limit(8m)
  tab = open_site()
  tab.press("?")
  wait(3s)
  expect tab.has_text(role(:dialog), "Hook or unhook the chain")
  expect shown_site(tab) == "Site 1 · 0:00"

  tab.click("Back to the site")
  wait(2500ms)
  expect shown_site(tab) == "Site 1 · 0:02"
}

test "the help explains stars" {
  tab = open_tab("/")
  tab.press("?")
  expect tab.has_text(css(".help"), "A win earns a star, and another for each target that you meet")
}

test "the help explains taking over" {
  tab = open_tab("/")
  tab.press("?")
  expect tab.has_text(css(".help"), "before 0:30, and the site starts afresh")
  expect tab.has_text(css(".help"), "From 0:30 on you go on with his job")
}

// Whether a part of the help can be read without scrolling.
fn help_shows(tab: BrowserTab, part: Str) -> Bool {
  (box, footer) = (tab.bounding_box(part), tab.bounding_box(css(".help footer")))
  is_inside(box, tab.bounding_box(role(:dialog))) and not box.overlaps(footer)
}

fn help_is_at_its_top(tab: BrowserTab) -> Bool {
  help_shows(tab, css(".help h2")) and help_shows(tab, css(".help p:nth-of-type(2)"))
}

test "the help opens at its top, even if it was last read to its end" {
  set_time_limit(8m)
  (width, height) = each((1280, 620), (380, 700))
  tab = open_tab("/")
  tab.resize(width, height)
  tab.press("?")
  wait(1s)
  expect tab.texts(css(".help h2")) == ["How to play"]
  expect tab.has_text(css(".help p:nth-of-type(2)"), "Drive with the arrow keys")
  expect help_is_at_its_top(tab)

  tab.scroll_by(role(:dialog), 0.0, 2000.0)
  wait(1s)
  expect help_shows(tab, css(".help dt", text: "Show how to play")) and not help_is_at_its_top(tab)

  tab.click("Back to the site")
  tab.press("?")
  wait(1s)
  expect help_is_at_its_top(tab)
}

test "in any window, the help opens with its title and its focus in view, and closes by key" {
  set_time_limit(8m)
  tab = open_tab("/")
  for (width, height) in [(360, 560), (360, 760), (740, 360), (820, 1180), (1920, 1080)] {
    tab.resize(width, height)
    for (opens_by_key, closing_key) in [(true, "enter"), (false, "escape"), (false, "space")] {
      if opens_by_key { tab.press("?") } else { tab.click("How to play") }
      wait(1s)
      expect help_is_at_its_top(tab)
      expect is_inside(tab.bounding_box(css(":focus")), tab.bounding_box(role(:dialog)))

      tab.press(closing_key)
      wait(1s)
      expect tab.count(role(:dialog)) == 0
    }
  }
}
