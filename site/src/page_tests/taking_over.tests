// Taking over from the foreman on the page, early and late.
import json
import shading { vec2 }
import test_tabs { BrowserTab, becomes_true, css, open_tab, role, wait }
import ../controls { Controls }
import ../game { Game }
import ../helpers/looking { color_at, draw, is_gray, is_green, is_yellow, shows_near }
import ../helpers/playing { finger_at, hold_key, let_foreman_win, open_site }
import ../helpers/reading {
  fresh_start, is_on, notices, place_of_gus, scorecard, shown_site, stars_shown,
  stored_after_hiding,
}
import ../helpers/sample_jobs { nearly_won, to_be_won, with_value }
import ../rules/yard { bay }
import ../saved_job { read_job }

with test_tabs

fn expect_fresh_start(tab: BrowserTab) {
  expect scorecard(tab, ".roster")[0] == "0:00 · 0.0 m³"
    and not is_on(tab, "Foreman")
    and notices(tab, fresh_start) == 1
  expect tab.count(css("dialog")) == 0 and tab.count(css(".no-stars")) == 0
}

test "a tap that's over between two frames takes over from the foreman" {
  set_time_limit(8m)
  tab = open_site()
  tab.press("up")
  wait(1s)
  expect not is_on(tab, "Foreman")
}

// With no GPU the game never ticks, so these can't rely on being seen by a tick.
test "each of the machine's keys takes over at once" {
  tab = open_tab("/")
  tab.press(each("up", "down", "left", "right", "w", "a", "s", "d", "1", "2", "3", "c"))
  expect not is_on(tab, "Foreman")
}

test "a click or a touch on the ground takes over at once" {
  tab = open_tab("/")
  each(tab.click(css("canvas")), tab.tap(css("canvas")))
  expect not is_on(tab, "Foreman")
}

test "a key that isn't one of the machine's doesn't take over" {
  tab = open_tab("/")
  tab.press(each("g", "z", "x", "q", "shift+r", "shift+n", "ctrl+s", "alt+left"))
  expect is_on(tab, "Foreman")
}

test "a key that's held early drives a fresh job, which earns stars and a record" {
  set_time_limit(8m)
  tab = open_site()
  wait(10s)
  tab.key_down("up")
  expect shown_site(tab) == "Site 1 · 0:00"
  expect_fresh_start(tab)

  wait(2s)
  tab.key_up("up")
  var chosen = Game()
  chosen.go_to(1, is_chosen: true)
  for _ in 0..120 { chosen.step(Controls { held: [:ahead] }) }
  expect stored_after_hiding(tab) == chosen.progress()

  // The rest of the work is done for the player, but the job keeps its own note of any aid.
  ending = read_job(to_be_won(nearly_won(1), 70 * 60, 60_000))?.progress else panic("it's fair")
  text = tab.stored(:local, "job") else panic("it was saved")
  tab.close()
  later = open_site(
    saved_job: with_value(
      with_value(text, "job", json.encode(ending.job)),
      "worked",
      "{ending.worked}",
    )
  )
  hold_key(later, "down", 1s)
  expect later.texts(css(".verdict .figures dd")) == ["1:10 · 15.0 m³"]
  expect stars_shown(later) == "3 stars"
  expect later.stored_keys(:local) == ["record/1/70/150"]
}

test "the picture of a fresh start has none of the foreman's work in it" {
  set_time_limit(8m)
  causeway = vec2(43, 19)
  tab = open_site()
  wait(29s)
  draw(tab)
  expect shows_near(tab, causeway, is_gray) and not shows_near(tab, bay(1).at, is_yellow)

  tab.press("f")
  draw(tab)
  expect is_green(color_at(tab, causeway)) and shows_near(tab, bay(1).at, is_yellow)
}

test "the advice says what taking over will do, up to the last tick before 0:30 and after it" {
  set_time_limit(8m)
  is_early = each(true, false)
  tab = open_site()
  wait(29900ms)

  // At this rate each frame has one tick.
  tab.set_frame_rate(60)
  wait(if is_early { 90ms } else { 107ms })
  advice = tab.texts(role(:status))[0]
  if is_early {
    expect scorecard(tab, ".roster")[0] == "0:29 · 7.1 m³"
      and advice.ends_with("take over and start afresh.")
    tab.press("2")
    expect_fresh_start(tab)
  } else {
    expect advice.ends_with("take over and go on with his job.")
    tab.press("2")
    expect scorecard(tab, ".roster")[0] == "0:30 · 7.1 m³"
      and notices(tab, fresh_start) == 0
      and stored_after_hiding(tab)?.worked == 1800
    expect tab.has_text(css(".no-stars"), "it earns no stars")
  }
}

test "a blade key starts afresh as the player's site, and a reload brings that back unaided" {
  set_time_limit(8m)
  tab = open_site()
  wait(5500ms)
  tab.press("3")
  expect_fresh_start(tab)
  expect is_on(tab, "Dig")

  tab.press("shift+n")
  tab.click("Keep this site")
  tab.reload()
  expect shown_site(tab) == "Site 1 · 0:00" and is_on(tab, "Dig") and not is_on(tab, "Foreman")
  expect stored_after_hiding(tab)?.is_aided == false
}

test "switching the foreman off starts afresh, but the site isn't the player's" {
  set_time_limit(8m)
  tab = open_site()
  wait(5500ms)
  each(tab.press("f"), tab.click("Foreman"))
  expect_fresh_start(tab)
  expect is_on(tab, "Level")

  wait(5s)
  expect stored_after_hiding(tab) is none and tab.stored_keys(:local) == []
  tab.press("shift+n")
  expect shown_site(tab) == "Site 2 · 0:00"
}

test "a finger leaves the foreman's verdict be, and leads a fresh job on his next site" {
  set_time_limit(8m)
  tab = open_site()
  let_foreman_win(tab)
  if each(true, false) {
    finger_at(tab, vec2(12.5, 20))
    wait(1s)
    expect tab.texts(css(".verdict h2")) == ["Rescued in 1:04"] and notices(tab, fresh_start) == 0
    expect stars_shown(tab) == "0 stars"
    return
  }

  wait(20s)
  expect becomes_true(2s, () => shown_site(tab) == "Site 2 · 0:12")
  finger_at(tab, vec2(12.5, 20))
  expect_fresh_start(tab)
  expect shown_site(tab) == "Site 2 · 0:00" and scorecard(tab, ".roster")[1] == "1:35 · 17.7 m³"

  wait(4s)
  expect (place_of_gus(tab) - vec2(12.5, 20)).length() < 2
}

test "looking around isn't taking over, and a fresh start leaves the view as it was" {
  set_time_limit(8m)
  tab = open_site()
  wait(5500ms)
  for key in ["g", "z", "x", "?", "down", "escape", "l", "down", "escape"] { tab.press(key) }
  expect shown_site(tab) == "Site 1 · 0:05"
    and is_on(tab, "Foreman")
    and notices(tab, fresh_start) == 0

  wait(5s)
  expect shown_site(tab) == "Site 1 · 0:20"
  tab.press("c")
  expect_fresh_start(tab)
  expect stored_after_hiding(tab)?.job.fleet.hooked is none and stored_after_hiding(tab) is not none
  expect is_on(tab, "Survey") and is_on(tab, "Zoom") and is_on(tab, "Fast")
}

test "no key takes over behind the help, wherever Tab has left the focus" {
  set_time_limit(8m)
  tab = open_site()
  tab.resize(1280, each(500, 1400))
  wait(1s)
  tab.press("?")
  for _ in 0..4 {
    for key in ["tab", "down", "2", "f"] {
      tab.press(key)
      expect is_on(tab, "Foreman") and notices(tab, fresh_start) == 0
    }
  }
}

test "taking over before the foreman's first tick shows no notice, and the job can earn stars" {
  set_time_limit(8m)
  tab = open_site()
  tab.key_down("up")
  wait(1s)
  expect notices(tab, fresh_start) == 0
    and tab.count(css(".no-stars")) == 0
    and stored_after_hiding(tab)?.is_aided == false
}

test "taking back the player's own job goes on with it, however early" {
  set_time_limit(8m)
  tab = open_site()
  hold_key(tab, "up", 1s)
  tab.press("f")
  wait(1500ms)
  tab.press(each("up", "f"))
  expect shown_site(tab) == "Site 1 · 0:02"
    and not is_on(tab, "Foreman")
    and notices(tab, fresh_start) == 0
  expect tab.has_text(css(".no-stars"), "it earns no stars")
}
