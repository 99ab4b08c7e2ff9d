// What the foreman does with a site on the page, once he has won it or given up.
import test_tabs { BrowserTab, css, role, wait }
import ../helpers/playing { let_foreman_win, open_site }
import ../helpers/reading { is_on, shown_site }

with test_tabs

test "the foreman's nine seconds after a win stand still while the logbook is open" {
  set_time_limit(8m)
  tab = open_site()
  let_foreman_win(tab)
  wait(4s)
  tab.press("l")
  wait(20s)
  tab.click("Close")
  wait(4500ms)
  expect shown_site(tab) == "Site 1 · 1:04"
  wait(1s)
  expect shown_site(tab) == "Site 2 · 0:00"
}

test "the foreman's nine seconds begin again when he's switched off and on" {
  set_time_limit(8m)
  tab = open_site()
  let_foreman_win(tab)
  wait(6s)
  tab.press("f")
  wait(1s)
  tab.press("f")
  wait(8500ms)
  expect shown_site(tab) == "Site 1 · 1:04"
  wait(1s)
  expect shown_site(tab) == "Site 2 · 0:00"
}

fn expect_advice_without_stars(tab: BrowserTab, words: Str) {
  expect tab.texts(role(:status)) == [words] and tab.has_text(css(".no-stars"), "it earns no stars")
}

test "the advice says that the foreman has handed back a site, until a reload or a touch" {
  set_time_limit(20m)
  given_up = "The foreman has given up. The controls are yours."
  push_gravel = "Push gravel into the bog, and build a causeway out to Mabel."
  tab = open_site()
  for _ in 1..344 { tab.press("shift+n") }
  for key in ["2", "f", "x"] { tab.press(key) }
  wait(11m / 3)
  expect shown_site(tab).starts_with("Site 344 ") and not is_on(tab, "Foreman")
  expect_advice_without_stars(tab, given_up)

  tab.reload()
  expect_advice_without_stars(
    tab,
    "Your job is back as you left it. Touch a control, or hand over, to go on.",
  )
  tab.press("left")
  expect_advice_without_stars(tab, push_gravel)

  // There's still no gravel in the yard, so he gives up again at once.
  tab.press("f")
  wait(1s)
  expect_advice_without_stars(tab, given_up)
  tab.press("left")
  expect_advice_without_stars(tab, push_gravel)
}
