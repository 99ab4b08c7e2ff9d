// Finding a site in the logbook, and choosing it.
import test_tabs { BrowserTab, becomes_true, css, wait }
import ../helpers/measuring { expect_apart, is_inside, window_of }
import ../helpers/playing { hold_key, open_site }
import ../helpers/reading { expect_to_stand_still, is_on, shown_site }

with test_tabs

fn listed(tab: BrowserTab) -> List<Text> { tab.texts(css(".logbook > ul b")) }
fn sites_from(first: Int) -> List<Text> { List.filled_by(12, k => "Site {first + k}") }
fn entry(site: Int) -> Text { css(".logbook > ul button", text: "Site {site} No record") }

test "the logbook opens at the present site, the game waits, and choosing asks first" {
  set_time_limit(8m)
  tab = open_site()
  for _ in 1..14 { tab.press("shift+n") }
  hold_key(tab, "up", 1s)
  tab.press("f")
  wait(1500ms)
  tab.press("l")
  wait(5s)
  expect listed(tab) == sites_from(13) and shown_site(tab) == "Site 14 · 0:02"

  tab.click(entry(20))
  expect tab.texts(css(".question :is(h2, p)"))
    == ["Go to site 20?", "You'd lose your causeway, and all 0:02 of the work on site 14."]
  tab.press("escape")
  expect tab.count(css(".question")) == 0 and tab.is_focused(entry(20))
  expect shown_site(tab) == "Site 14 · 0:02" and is_on(tab, "Foreman")

  tab.click(entry(20))
  tab.click("Go there")
  expect tab.count(css("dialog")) == 0 and tab.stored_keys(:local) == []
  expect shown_site(tab) == "Site 20 · 0:00" and not is_on(tab, "Foreman")
}

test "the present site can be chosen in the logbook, which starts a job that isn't aided" {
  set_time_limit(8m)
  tab = open_site()
  wait(2s)
  tab.click("Logbook")
  tab.click(entry(1))
  expect shown_site(tab) == "Site 1 · 0:00" and not is_on(tab, "Foreman")

  hold_key(tab, "up", 1500ms)
  expect shown_site(tab) == "Site 1 · 0:01" and tab.count(css(".no-stars")) == 0
}

test "choosing the player's own site asks to start it again, and then the player drives" {
  set_time_limit(8m)
  tab = open_site()
  for key in ["2", "f"] { tab.press(key) }
  wait(2s)
  tab.press("l")
  tab.click(entry(1))
  expect tab.texts(css(".question h2")) == ["Start this site again?"]

  tab.click("Start again")
  expect tab.count(css("dialog")) == 0 and tab.stored_keys(:local) == []
  expect shown_site(tab) == "Site 1 · 0:00" and not is_on(tab, "Foreman")
}

test "the logbook works by keys alone, and the game's own keys do nothing behind it" {
  set_time_limit(8m)
  tab = open_site()
  tab.press("l")
  expect tab.is_focused(entry(1))
  for _ in 0..20 {
    for key in ["tab", "f", "up", "shift+n"] { tab.press(key) }
    expect shown_site(tab) == "Site 1 · 0:00" and is_on(tab, "Foreman")
  }

  tab.press("escape")
  tab.press("l")
  for _ in 0..20 {
    if not tab.is_focused("Next page") { tab.press("tab") }
  }

  for _ in 0..3 { tab.press("enter") }
  expect listed(tab) == sites_from(37)
  for _ in 0..20 {
    if not tab.is_focused(entry(47)) { tab.press("shift+tab") }
  }

  tab.press("enter")
  expect tab.count(css("dialog")) == 0 and shown_site(tab) == "Site 47 · 0:00"
}

test "opening the logbook lets go of the keys" {
  set_time_limit(8m)
  tab = open_site()
  tab.press("3")
  tab.key_down("up")
  tab.press("l")
  tab.click("Close")
  expect_to_stand_still(tab)
}

test "on a phone, every site on the logbook's page shows whole, and can be tapped" {
  set_time_limit(8m)
  tab = open_site()
  tab.resize(360, 640)
  for site in 1..=12 {
    tab.tap("Logbook")
    wait(500ms)
    expect is_inside(tab.bounding_box(css(".logbook")), window_of(360, 640))
    expect_apart(tab, ".logbook", ".logbook :is(h2, .total, button)")
    tab.tap(entry(site))
    expect shown_site(tab) == "Site {site} · 0:00"
  }
}

test "on a phone, the logbook's pages can be turned as far as anyone likes" {
  set_time_limit(8m)
  tab = open_site()
  tab.resize(360, 640)
  tab.tap("Logbook")
  for _ in 0..28 { tab.tap("Next page") }
  expect listed(tab) == sites_from(337)
  expect_apart(tab, ".logbook", ".logbook :is(h2, .total, button)")

  // A button is drawn a little smaller for a moment after it's tapped.
  expect becomes_true(20s, () => tab.count(css("button:active")) == 0)
  expect tab.bounding_box("Previous page").y == tab.bounding_box("Next page").y
}
