// The question that's asked before the player's site is thrown away.
import shading { vec2 }
import test_tabs { BrowserTab, becomes_true, css, wait }
import ../helpers/looking { colors_along, draw, is_gray }
import ../helpers/measuring { is_inside, window_of }
import ../helpers/playing { open_site, point_at }
import ../helpers/reading { expect_to_stand_still, is_on, shown_site }

with test_tabs

fn is_asking(tab: BrowserTab) -> Bool { tab.count(css(".question")) == 1 }

test "one click doesn't throw away the player's site" {
  set_time_limit(8m)
  tab = open_site()
  tab.press("2")
  wait(3500ms)
  each(
    tab.click("Skip this site"),
    tab.click("Start this site again"),
    tab.press("shift+n"),
    tab.press("shift+r"),
  )
  expect shown_site(tab) == "Site 1 · 0:03"
  expect tab.texts(css(".question p"))
    == ["You'd lose your causeway, and all 0:03 of the work on site 1."]
}

// Which of some places along the foreman's way to Mabel have gravel on them.
fn causeway(tab: BrowserTab) -> List<Bool> {
  draw(tab)
  colors_along(tab, vec2(43, 19), vec2(63, 19), 5).map(is_gray)
}

test "a site that's kept is as it was, and one that's skipped keeps its driver" {
  set_time_limit(8m)
  tab = open_site()
  wait(30200ms)
  tab.press("2")
  built = causeway(tab)
  expect built.has(true) and built.has(false)

  tab.click("Skip this site")
  expect tab.texts(css(".question h2")) == ["Skip this site?"]
  wait(10s)
  tab.press("enter")
  expect not is_asking(tab) and shown_site(tab) == "Site 1 · 0:30"
  expect causeway(tab) == built

  tab.press("shift+n")
  tab.click("Skip it")
  expect shown_site(tab) == "Site 2 · 0:00" and not is_on(tab, "Foreman")

  tab.press("shift+n")
  expect not is_asking(tab) and shown_site(tab) == "Site 3 · 0:00"
}

test "handing back to the foreman leaves the site the player's, until it's started again" {
  set_time_limit(8m)
  tab = open_site()
  tab.key_down("up")
  wait(1500ms)
  tab.key_up("up")
  tab.press("f")
  tab.press("shift+r")
  expect tab.texts(css(".question h2")) == ["Start this site again?"]

  for key in ["shift+r", "3", "c"] { tab.press(key) }
  wait(2s)
  tab.press("escape")
  expect not is_asking(tab) and shown_site(tab) == "Site 1 · 0:01"
  wait(2s)
  expect shown_site(tab) == "Site 1 · 0:03" and is_on(tab, "Foreman") and is_on(tab, "Level")

  tab.press("shift+r")
  tab.click("Start again")
  expect shown_site(tab) == "Site 1 · 0:00" and is_on(tab, "Foreman")

  tab.press("shift+r")
  expect not is_asking(tab)
}

// The question is about the foreman's work on the player's site.
fn open_question() -> BrowserTab {
  tab = open_site()
  tab.press("2")
  tab.press("f")
  tab.click("Skip this site")
  wait(1s)
  tab
}

test "Enter, Space and Escape keep the site and its driver, even after a stray click or Tab" {
  set_time_limit(8m)
  tab = open_question()
  for key in ["enter", "space", "escape"] {
    for stray in 0..4 {
      if stray == 1 { tab.click(css(".question p")) }
      if stray == 2 {
        tab.point_at(css(".question"), -20.0, -20.0)
        tab.pointer_down()
        tab.pointer_up()
      }

      if stray == 3 { tab.press("tab") }  // This goes past the last button, to nothing.
      expect is_asking(tab)
      tab.press(key)
      expect not is_asking(tab) and shown_site(tab).starts_with("Site 1 ") and is_on(tab, "Foreman")
      tab.click("Skip this site")
      wait(1s)
    }
  }
}

test "the question can be confirmed by keys alone" {
  set_time_limit(8m)
  tab = open_question()
  tab.press("shift+tab")
  tab.press(each("enter", "space"))
  expect not is_asking(tab) and shown_site(tab) == "Site 2 · 0:00"
}

test "no key but those that answer the question does anything while it's asked" {
  set_time_limit(8m)
  tab = open_question()

  // After a Tab, nothing has the focus.
  if each(false, true) { tab.press("tab") }
  for key in ["1", "3", "c", "f", "g", "z", "x", "shift+r", "shift+n", "?", "l", "up", "a"] {
    tab.press(key)
    expect tab.texts(css("dialog h2")) == ["Skip this site?"]
    expect tab.count(css("[aria-pressed=true]")) == 2
    expect is_on(tab, "Foreman") and is_on(tab, "Level")
  }
}

test "the question lets go of keys and pointers" {
  set_time_limit(8m)
  tab = open_site()
  tab.press("3")
  point_at(tab, vec2(12.6, 50))
  each(tab.key_down("up"), tab.pointer_down())
  tab.press("shift+r")
  tab.press("tab")
  tab.key_down("w")
  tab.press("escape")
  tab.key_repeat("w")
  expect_to_stand_still(tab)
}

test "nothing is asked once the job is won" {
  set_time_limit(8m)
  tab = open_site()
  for key in ["2", "f", "x"] { tab.press(key) }
  expect becomes_true(40s, () => tab.is_visible("Next site"))
  if each(true, false) {
    tab.press("shift+n")
  } else {
    wait(3500ms)  // The foreman moves on by himself.
  }

  expect not is_asking(tab) and shown_site(tab).starts_with("Site 2 ")
  tab.press("shift+n")
  expect not is_asking(tab) and shown_site(tab) == "Site 3 · 0:00"
}

test "the question and both of its buttons show whole, in any window" {
  set_time_limit(8m)
  tab = open_question()
  for (width, height) in [(360, 640), (640, 360), (320, 480), (1920, 1080)] {
    tab.resize(width, height)
    question = tab.bounding_box(css(".question"))
    window = window_of(width, height)
    parts = tab.bounding_boxes(css(".question :is(h2, p, button)"))
    expect is_inside(question, window) and not tab.overflows_horizontally(css(".question"))
    expect parts.size == 4 and parts.all(part => is_inside(part, question))
  }
}
