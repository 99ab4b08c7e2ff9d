// Wins on the page, and reads what came of it. Each begins from a saved job that's all but won.
import test_tabs { BrowserTab, css }
import ./playing { hold_key }
import ./reading { stars_shown }
import ./sample_jobs { nearly_won, to_be_won }

pub fn finish(tab: BrowserTab, job: Str) {
  tab.store(:local, "job", job)
  tab.reload()
  hold_key(tab, "down", 1s)
  expect tab.is_visible("Next site")
}

// A cubic meter is 4,000 units.
pub fn win(tab: BrowserTab, site: Int, seconds: Int, cubic_meters: Int) {
  finish(tab, to_be_won(nearly_won(site), seconds * 60, cubic_meters * 4000))
}

// The total of stars, and then each site on the first page that has a record.
pub fn logbook(tab: BrowserTab) -> List<Text> {
  tab.press("l")
  var lines = tab.texts(css(".total"))
  for k, entry in tab.texts(css(".logbook > ul button")) {
    stars = tab.name_of(css(".logbook > ul li:nth-child({k + 1}) .stars"))
    if not entry.ends_with("No record") or stars != "0 stars" { lines.push("{entry}, {stars}") }
  }

  tab.press("escape")
  lines
}

// The figures, the targets, the stars, and anything more that it says.
pub fn verdict(tab: BrowserTab) -> List<Text> {
  tab.texts(css(".verdict dd")) + [stars_shown(tab)] + tab.texts(css(".verdict p"))
}
