// The figures, the targets and the stars, as the page shows them.
import json
import test_tabs { becomes_true, css, wait }
import ../game { Game }
import ../helpers/playing { open_site }
import ../helpers/reading { scorecard, shown_site, stars_shown }
import ../helpers/sample_jobs { nearly_won, saved, to_be_won, with_value }
import ../helpers/winning { finish, verdict }

with test_tabs

test "each site shows its figures beside its targets" {
  set_time_limit(8m)
  tab = open_site()
  wait(500ms)
  expect scorecard(tab, ".roster") == ["0:00 · 0.0 m³", "1:20 · 18.2 m³"]
  for targets in ["1:35 · 17.7 m³", "3:09 · 42.6 m³"] {
    tab.press("shift+n")
    expect scorecard(tab, ".roster") == ["0:00 · 0.0 m³", "being found…"]
    wait(500ms)
    expect scorecard(tab, ".roster") == ["0:00 · 0.0 m³", targets]
  }
}

test "a win earns a star for each target that it meets, once it's rounded down" {
  set_time_limit(8m)
  (tab, game) = (open_site(), nearly_won(1))
  for (ticks, gravel, figures, stars) in [
    (4854, 73_160, "1:20 · 18.2 m³", "3 stars"),
    (4860, 73_160, "1:21 · 18.2 m³", "2 stars"),
    (4854, 73_200, "1:20 · 18.3 m³", "2 stars"),
    (4860, 73_200, "1:21 · 18.3 m³", "1 star"),
  ] {
    finish(tab, to_be_won(game, ticks, gravel))
    expect verdict(tab) == [figures, "1:20 · 18.2 m³", stars]
  }
}

test "site 344 says that it has no targets, and any unaided win there earns three stars" {
  set_time_limit(8m)
  var job = with_value(saved(Game(site: 344)), "job.fleet", json.encode(nearly_won(1).job.fleet))
  job = with_value(with_value(job, "worked", "60000"), "job.tick", "60000")
  tab = open_site()
  finish(tab, job)
  expect tab.texts(css(".roster .targets dd")) == ["none here"]
  expect verdict(tab) == ["16:40 · 0.0 m³", "none here", "3 stars"]
}

test "left alone, the foreman wins, earns no star and moves on" {
  set_time_limit(8m)
  tab = open_site()
  tab.press("x")
  wait(10s)
  expect tab.count(css(".no-stars")) == 0
  expect becomes_true(20s, () => tab.is_visible("Next site"))
  expect scorecard(tab, ".verdict") == ["1:04 · 14.5 m³", "1:20 · 18.2 m³"]
  expect stars_shown(tab) == "0 stars"
  expect tab.texts(css(".no-stars")) == ["The foreman has driven this job, so it earns no stars."]

  wait(4s)
  expect shown_site(tab).starts_with("Site 2 ")
  expect scorecard(tab, ".roster")[1] == "1:35 · 17.7 m³"

  tab.press("l")
  expect tab.texts(css(".total")) == ["0 stars in all"] and tab.stored_keys(:local) == []
  tab.reload()
  expect shown_site(tab) == "Site 1 · 0:00"
}

test "on the player's site, the page says at once that a job is aided, and how to start afresh" {
  set_time_limit(8m)
  aided = "The foreman has driven this job, so it earns no stars. To start afresh,"
  tab = open_site()
  wait(31s)
  tab.press("up")
  expect tab.texts(css(".no-stars")) == ["{aided} press ↺ or Shift+R."]

  tab.press("shift+r")
  tab.click("Start again")
  tab.press("up")
  wait(1s)
  expect tab.count(css(".no-stars")) == 0

  tab.press("f")
  wait(200ms)
  expect tab.texts(css(".no-stars")) == ["{aided} take over and press ↺ or Shift+R."]
}
