// Several tabs, and the one saved job that they share.
import test_tabs { BrowserTab, css, wait }
import ./looking { open_site, shown_site }

with test_tabs

fn notices(tab: BrowserTab) -> Int {
  tab.count(css(".toast"), showing: "Another tab's job is saved")
}

// How many of those show as the seconds pass, each time that the number changes.
fn notices_during(tab: BrowserTab, seconds: Int) -> List<Int> {
  var seen = List<Int>()
  for _ in 0..seconds {
    wait(1s)
    count = notices(tab)
    if seen.last() != count { seen.push(count) }
  }

  seen
}

fn play_for(tab: BrowserTab, time: Duration) {
  tab.press("2")
  wait(time + 300ms)
}

fn skip(tab: BrowserTab) {
  tab.press("shift+n")
  tab.click("Skip it")
}

test "closing a forgotten tab neither brings back a skipped job nor wipes the next one" {
  set_time_limit(8m)
  forgotten = open_site()
  play_for(forgotten, 5s)
  forgotten.hide()

  other = open_site()
  skip(other)
  plays_on = each(true, false)
  if plays_on { play_for(other, 20s) }
  other.close()
  forgotten.close()

  later = open_site()
  if plays_on {
    expect shown_site(later) == "Site 2 · 0:20"
  } else {
    expect later.stored_keys(:local) == []
  }
}

test "an old tab that's clicked plays on without saving, and says so once" {
  set_time_limit(8m)
  forgotten = open_site()
  wait(1s)
  forgotten.hide()
  other = open_site()
  play_for(other, 20s)
  other.close()

  forgotten.show()
  forgotten.click(css("canvas"))
  wait(10300ms)
  expect shown_site(forgotten) == "Site 1 · 0:10" and notices(forgotten) == 1
  expect notices_during(forgotten, 15) == [1, 0]

  forgotten.reload()
  expect shown_site(forgotten) == "Site 1 · 0:20"
  forgotten.press("2")
  expect notices_during(forgotten, 5) == [0]
  wait(300ms)
  forgotten.reload()
  expect shown_site(forgotten) == "Site 1 · 0:25"
}

test "a tab that brought a job back can't replace or drop what another has done with it since" {
  set_time_limit(8m)
  first = open_site()
  play_for(first, 1s)
  first.hide()
  second = open_site()
  second.hide()
  first.show()
  wait(20s)
  first.close()

  second.show()
  each(play_for(second, 5s), skip(second))
  expect notices(second) == 1
  second.close()
  expect shown_site(open_site()) == "Site 1 · 0:21"
}
