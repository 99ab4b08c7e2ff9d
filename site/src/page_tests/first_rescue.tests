// Follows the example that README.md begins with, step by step.
import test_tabs { becomes_true, css, role, wait }
import ../helpers/playing { hold_key, open_site }
import ../helpers/reading { is_on, shown_site, stars_shown }

with test_tabs

test "README.md's first rescue goes as it's shown, whether the player is quick or slow" {
  set_time_limit(8m)
  tab = open_site()
  wait(58s)
  expect becomes_true(1s, () => tab.has_text(role(:status), "The foreman is towing."))
  expect shown_site(tab) == "Site 1 · 0:58"

  wait(each(0s, 5s))
  for (key, advice) in [
    ("f", "Tow Mabel back to the bank."),
    ("c", "Mabel is in reach. Hook the chain."),
    ("c", "Tow Mabel back to the bank."),
  ] {
    tab.press(key)
    wait(2s)
    expect tab.texts(role(:status)) == [advice]
  }

  hold_key(tab, "down", 6s)
  expect tab.texts(role(:status)) == ["Everyone is out."] and stars_shown(tab) == "0 stars"

  tab.press("shift+r")
  expect shown_site(tab) == "Site 1 · 0:00" and is_on(tab, "Level") and not is_on(tab, "Foreman")
  expect tab.count(css(".no-stars")) == 0
}
