// How the page keeps the player's job.
import shading { vec2 }
import test_tabs { becomes_true, css, open_tab, role, wait }
import ../controls { Controls }
import ../helpers/looking { color_at, draw, is_gray, is_green, is_yellow, shows_near }
import ../helpers/playing { hold_key, open_site, sink_one }
import ../helpers/reading { blade_gauge, is_on, shown_site, stars_shown, stored_job }
import ../helpers/sample_jobs { saved, taken_over, towing_in_the_rain }

with test_tabs

const waiting = "Your job is back as you left it. Touch a control, or hand over, to go on."

test "a job comes back as it was, waits, and goes on exactly as it would have" {
  set_time_limit(8m)
  var game = towing_in_the_rain()
  tab = open_site(saved_job: saved(game))
  tab.press("2")
  tab.reload()
  wait(1m)
  expect shown_site(tab) == "Site 1 · 1:25" and tab.texts(role(:status)) == [waiting]
  expect not is_on(tab, "Foreman") and is_on(tab, "Level")
  expect tab.texts(css("li.sunk")) == ["Mabel on the chain"]
  expect blade_gauge(tab) != "On the blade 0.0 m³"

  hold_key(tab, "down", 3s)
  wait(7s)
  tab.hide()
  for tick in 0..600 {
    game.step(Controls { held: if tick < 180 { [:astern] } else { [] } })
  }

  expect stored_job(tab) == game.progress()
}

test "a job that waits goes on unaided when the foreman is switched on and off between two ticks" {
  set_time_limit(8m)
  tab = open_site()
  tab.press("2")
  wait(5300ms)
  tab.reload()
  for key in ["f", "f"] { tab.press(key) }
  wait(2s)
  expect shown_site(tab) == "Site 1 · 0:07"
  expect tab.texts(css(".advice"))
    == ["Push gravel into the bog, and build a causeway out to Mabel."]
}

test "Survey, Zoom and Fast outlast a skip but not a reload, which keeps the site and the blade" {
  set_time_limit(8m)
  toggles = ["Survey", "Zoom", "Fast"]
  tab = open_site()
  for toggle in toggles { tab.click(toggle) }
  for key in ["shift+n", "3"] { tab.press(key) }
  wait(200ms)
  expect toggles.all(toggle => is_on(tab, toggle))

  tab.reload()
  expect not toggles.any(toggle => is_on(tab, toggle))
  expect shown_site(tab) == "Site 2 · 0:00" and is_on(tab, "Dig")
}

test "a job that waits is drawn with its causeway, and can be surveyed" {
  set_time_limit(8m)
  game = taken_over(1, it => it.worked == 30 * 60)
  tab = open_site(saved_job: saved(game))
  draw(tab)
  expect shows_near(tab, vec2(43, 19), is_gray) and is_green(color_at(tab, vec2(92, 22)))
  expect shows_near(tab, game.job.fleet.machines[1].pose.at, is_yellow)

  bog = color_at(tab, vec2(92, 22))
  tab.press("g")
  wait(500ms)
  draw(tab)
  expect color_at(tab, vec2(92, 22)).g < bog.g - 30 and tab.texts(role(:status)) == [waiting]
}

test "skipping a job that has come back asks first, and once that's confirmed it's gone" {
  set_time_limit(8m)
  tab = open_site()
  tab.press("shift+n")
  tab.press("3")
  tab.reload()
  tab.press("shift+n")
  tab.click("Keep this site")
  tab.reload()
  expect shown_site(tab) == "Site 2 · 0:00" and is_on(tab, "Dig") and not is_on(tab, "Foreman")

  tab.press(each("shift+n", "shift+r"))
  tab.click(css(".question .danger"))
  expect tab.stored_keys(:local) == []
  tab.reload()
  expect shown_site(tab) == "Site 1 · 0:00" and is_on(tab, "Foreman")
}

test "a job is saved every five seconds or less, whoever drives the player's site" {
  set_time_limit(8m)
  tab = open_site()
  tab.press("2")
  for second in 1..=24 {
    if second == 12 { tab.press("f") }
    wait(1s)
    if second >= 5 {
      expect (stored_job(tab)?.worked else 0) >= (second - 5) * 60 + 1
    }
  }
}

test "a job is saved as the page is hidden or closed" {
  tab = open_tab("/")
  other = open_tab("/")
  tab.press("3")
  expect stored_job(other) is none
  each(tab.hide(), tab.close())
  expect stored_job(other)?.blade == :digging
}

test "an aided job is still aided after a reload, and its save goes when it's won" {
  set_time_limit(8m)
  tab = open_site()
  for key in ["2", "f", "x"] { tab.press(key) }
  wait(18s)
  tab.reload()
  expect tab.has_text(css(".no-stars"), "it earns no stars") and stored_job(tab) is not none

  tab.press("f")
  expect becomes_true(20s, () => tab.is_visible("Next site"))
  expect stars_shown(tab) == "0 stars"
  tab.reload()
  expect tab.stored_keys(:local) == [] and shown_site(tab) == "Site 1 · 0:00"
}

test "a job's save goes when the job is lost" {
  set_time_limit(8m)
  tab = open_site()
  for key in ["1", "x"] { tab.press(key) }
  for _ in 0..2 { sink_one(tab) }
  expect stored_job(tab) is not none

  sink_one(tab)
  expect tab.count(css("li.sunk")) == 4
  tab.reload()
  expect tab.stored_keys(:local) == [] and is_on(tab, "Foreman")
}

test "a job that can't be read is dropped with a notice" {
  tab = open_tab("/")
  tab.store(:local, "job", each("", "null", "\{\"id\":", "[".repeat(100_000)))
  tab.reload()
  expect tab.is_visible("Your saved job was damaged, and has been dropped.")
  expect tab.stored_keys(:local) == [] and is_on(tab, "Foreman")
}
