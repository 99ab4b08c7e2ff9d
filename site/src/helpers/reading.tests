// Reads the page's panels, its notices, and the job that it has saved.
import shading { Vec2 }
import test_tabs { BrowserTab, css, wait }
import ../game { Progress }
import ../rules/job { Job }
import ../saved_job { read_job }

pub fn shown_site(tab: BrowserTab) -> Text {
  [site] = tab.texts(css(".site p")) else panic("the page should show one site")
  site
}

pub fn is_on(tab: BrowserTab, button: Str) -> Bool {
  pressed = tab.attribute(button, "aria-pressed")
  expect pressed == "true" or pressed == "false"
  pressed == "true"
}

// The job's figures and the site's targets, in ".roster" or ".verdict".
pub fn scorecard(tab: BrowserTab, panel: Str) -> List<Text> {
  tab.texts(css("{panel} .scorecard dd"))
}

pub fn stars_shown(tab: BrowserTab) -> Text { tab.name_of(css(".verdict .stars")) }

pub fn blade_gauge(tab: BrowserTab) -> Text { tab.texts(css(".gauge"))[2] }

// These two tell whether Gus drives ahead. They need an empty blade that's set to dig, which then
// fills in two seconds.
pub fn expect_to_drive(tab: BrowserTab) { expect_load_after_two_seconds(tab, "2.5") }
pub fn expect_to_stand_still(tab: BrowserTab) { expect_load_after_two_seconds(tab, "0.0") }

fn expect_load_after_two_seconds(tab: BrowserTab, cubic_meters: Str) {
  wait(2s)
  expect is_on(tab, "Dig") and blade_gauge(tab) == "On the blade {cubic_meters} m³"
}

pub const fresh_start = "A fresh start. This job can earn stars."

// How many notices have these words.
pub fn notices(tab: BrowserTab, words: Str) -> Int { tab.count(css(".toast"), showing: words) }

// How many show as the seconds pass, each time that the number changes.
pub fn notices_during(tab: BrowserTab, words: Str, seconds: Int) -> List<Int> {
  var seen = List<Int>()
  for _ in 0..seconds {
    wait(1s)
    count = notices(tab, words)
    if seen.last() != count { seen.push(count) }
  }

  seen
}

// What the browser has saved so far. This leaves the tab alone.
pub fn stored_job(tab: BrowserTab) -> Progress? {
  read_job(try tab.stored(:local, "job"))?.progress
}

// Hiding a tab saves its job, if the site is the player's.
pub fn stored_after_hiding(tab: BrowserTab) -> Progress? {
  tab.hide()
  tab.show()
  stored_job(tab)
}

pub fn players_job(tab: BrowserTab) -> Job {
  stored_after_hiding(tab)?.job else panic("the site should be the player's")
}

pub fn place_of_gus(tab: BrowserTab) -> Vec2 { players_job(tab).fleet.machines[1].pose.at }
