// Wins on the page, and the records that they leave. Each begins from a saved job that's all but
// won.
import json
import shading { vec2 }
import test_tabs { BrowserTab, becomes_true, css, wait }
import ../game { Game }
import ../helpers/measuring { expect_apart }
import ../helpers/playing { hold_key, open_site, point_at }
import ../helpers/reading { is_on, notices_during, shown_site, stars_shown }
import ../helpers/sample_jobs {
  nearly_won, saved, taken_over, to_be_won, towing_in_the_rain, with_machine_east_of,
  with_more_gravel, with_value,
}

with test_tabs

fn finish(tab: BrowserTab, job: Str) {
  tab.store(:local, "job", job)
  tab.reload()
  hold_key(tab, "down", 1s)
  expect tab.is_visible("Next site")
}

// A cubic meter is 4,000 units.
fn win(tab: BrowserTab, site: Int, seconds: Int, cubic_meters: Int) {
  finish(tab, to_be_won(nearly_won(site), seconds * 60, cubic_meters * 4000))
}

// The total of stars, and then each site on the first page that has a record.
fn logbook(tab: BrowserTab) -> List<Text> {
  tab.press("l")
  var lines = tab.texts(css(".total"))
  for k, entry in tab.texts(css(".logbook > ul button")) {
    stars = tab.name_of(css(".logbook > ul li:nth-child({k + 1}) .stars"))
    if not entry.ends_with("No record") or stars != "0 stars" { lines.push("{entry}, {stars}") }
  }

  tab.press("escape")
  lines
}

// The figures, the targets, the stars, and anything more that it says.
fn verdict(tab: BrowserTab) -> List<Text> {
  tab.texts(css(".verdict dd")) + [stars_shown(tab)] + tab.texts(css(".verdict p"))
}

test "a win earns a star for each target that it meets, once it's rounded down" {
  set_time_limit(8m)
  (tab, game) = (open_site(), nearly_won(1))
  for (ticks, gravel, figures, stars) in [
    (4854, 73_160, "1:20 · 18.2 m³", "3 stars"),
    (4860, 73_160, "1:21 · 18.2 m³", "2 stars"),
    (4854, 73_200, "1:20 · 18.3 m³", "2 stars"),
    (4860, 73_200, "1:21 · 18.3 m³", "1 star"),
  ] {
    finish(tab, to_be_won(game, ticks, gravel))
    expect verdict(tab) == [figures, "1:20 · 18.2 m³", stars]
  }
}

test "site 344 says that it has no targets, and any unaided win there earns three stars" {
  set_time_limit(8m)
  var job = with_value(saved(Game(site: 344)), "job.fleet", json.encode(nearly_won(1).job.fleet))
  job = with_value(with_value(job, "worked", "60000"), "job.tick", "60000")
  tab = open_site()
  finish(tab, job)
  expect tab.texts(css(".roster .targets dd")) == ["none here"]
  expect verdict(tab) == ["16:40 · 0.0 m³", "none here", "3 stars"]
}

test "records come from different wins, and outlast the page" {
  set_time_limit(8m)
  targets = "1:20 · 18.2 m³"
  tab = open_site()
  win(tab, 1, 70, 20)
  expect verdict(tab) == ["1:10 · 20.0 m³", targets, "2 stars"]
  win(tab, 1, 100, 15)
  expect verdict(tab) == ["1:40 · 15.0 m³", targets, "2 stars", "You've beaten the gravel record."]
  win(tab, 1, 120, 25)
  expect verdict(tab) == ["2:00 · 25.0 m³", targets, "1 star"]
  expect logbook(tab) == ["3 stars in all", "Site 1 1:10 · 15.0 m³, 3 stars"]
  win(tab, 3, 200, 40)

  tab.reload()
  expect shown_site(tab) == "Site 2 · 0:00" and is_on(tab, "Foreman")
  expect logbook(tab)
    == ["5 stars in all", "Site 1 1:10 · 15.0 m³, 3 stars", "Site 3 3:20 · 40.0 m³, 2 stars"]

  win(tab, 1, 69, 15)
  expect verdict(tab) == ["1:09 · 15.0 m³", targets, "3 stars", "You've beaten the time record."]
}

test "an aided win leaves no record, and nor does a job's second win after a reload" {
  set_time_limit(8m)
  tab = open_site()
  finish(tab, saved(nearly_won(1)))
  expect tab.stored_keys(:local) == []

  win(tab, 1, 70, 20)
  records = tab.stored_keys(:local)
  tab.press("1")
  point_at(tab, vec2(60, 50))
  tab.pointer_down()
  expect becomes_true(20s, () => tab.count(css("li.sunk")) == 1)
  tab.pointer_up()
  tab.reload()
  expect tab.texts(css("li.sunk")) == ["Gus stuck"]
  expect tab.has_text(css(".no-stars"), "This job was already won, so it earns no more stars.")

  point_at(tab, vec2(33, 42))
  tab.pointer_down()
  expect becomes_true(20s, () => tab.is_enabled("Hook chain"))
  tab.press("c")
  point_at(tab, vec2(8, 40))
  expect becomes_true(30s, () => tab.is_visible("Next site"))
  expect verdict(tab)[2] == "0 stars" and tab.stored_keys(:local) == records
  expect logbook(tab) == ["2 stars in all", "Site 1 1:10 · 20.0 m³, 2 stars"]
}

test "a damaged job is dropped with a notice, and the records stay" {
  set_time_limit(8m)
  tab = open_site()
  win(tab, 1, 70, 20)
  records = tab.stored_keys(:local)
  game = taken_over(5, it => it.job.fleet.hooked is not none)
  text = saved(game)
  for damaged in [
    text.first_bytes(text.size / 2),
    with_more_gravel(game, 3000, 1),
    with_machine_east_of(game, 3, 2, 6),
    with_machine_east_of(game, 0, 1, 17),
  ] {
    tab.store(:local, "job", damaged)
    tab.reload()
    expect tab.is_visible("Your saved job was damaged, and has been dropped.")
    expect shown_site(tab) == "Site 2 · 0:00" and is_on(tab, "Foreman")
    expect tab.stored_keys(:local) == records
  }
}

test "a damaged record doesn't harm the others" {
  set_time_limit(8m)
  tab = open_site()
  win(tab, 1, 70, 20)
  tab.store(:local, "record/2/1/1", "\{\"site\":2,")
  tab.reload()
  expect shown_site(tab) == "Site 2 · 0:00"
}

test "with the browser's storage full, there's one notice, and a win still shows its stars" {
  set_time_limit(8m)
  tab = open_site(saved_job: with_value(saved(towing_in_the_rain()), "is_aided", "false"))
  tab.set_storage_full(true)
  tab.press("2")
  seen = notices_during(tab, "This browser won't save", 60)
  hold_key(tab, "down", 10s)
  expect seen == [0, 1, 0] and tab.count(css(".toast")) == 0
  expect verdict(tab)[2] == "2 stars" and logbook(tab)[0] == "2 stars in all"
}

test "three tabs keep both records, and the one that only watches leaves the saved job alone" {
  set_time_limit(12m)
  (first, second, third) = (open_site(), open_site(), open_site())
  win(first, 1, 70, 20)
  win(second, 2, 90, 17)
  second.close()
  first.press("l")
  first.click(css(".logbook > ul button", showing: "Site 4"))
  hold_key(first, "up", 1s)
  first.close()

  third.press("x")
  wait(1m)
  both: List<Text> = [
    "5 stars in all",
    "Site 1 1:10 · 20.0 m³, 2 stars",
    "Site 2 1:30 · 17.0 m³, 3 stars",
  ]
  expect shown_site(third).starts_with("Site 3 ") and logbook(third) == both
  third.close()

  fresh = open_site()
  expect shown_site(fresh) == "Site 4 · 0:01" and logbook(fresh) == both
}

test "a win counts in a tab that can't save its job, and leaves the other tab's job alone" {
  set_time_limit(8m)
  tab = open_site(saved_job: to_be_won(nearly_won(1), 70 * 60, 80_000))
  other_job = saved(Game(site: 2))
  tab.store(:local, "job", other_job)
  hold_key(tab, "down", 1s)
  expect logbook(tab) == ["2 stars in all", "Site 1 1:10 · 20.0 m³, 2 stars"]
  expect tab.stored_keys(:local) == ["job", "record/1/70/200"]
    and tab.stored(:local, "job") == other_job
}

test "two tabs that win one site at the same moment each keep their part of its record" {
  set_time_limit(8m)
  (first, second) = (open_site(), open_site())
  for (tab, seconds, gravel) in [(first, 70, 80_000), (second, 100, 60_000)] {
    tab.store(:local, "job", to_be_won(nearly_won(1), seconds * 60, gravel))
    tab.reload()
  }

  for tab in [first, second] { tab.key_down("down") }
  wait(1s)
  for tab in [first, second, open_site()] {
    expect logbook(tab) == ["3 stars in all", "Site 1 1:10 · 15.0 m³, 3 stars"]
  }
}

test "a record that was saved before its targets were known gets its stars once they're found" {
  set_time_limit(8m)
  tab = open_site()
  tab.store(:local, "record/2/95/178", `{"site":2,"best":{"seconds":95,"tenths":178}}`)
  expect logbook(tab) == ["Counting the stars…", "Site 2 1:35 · 17.8 m³, Counting the stars"]
  wait(1s)
  expect logbook(tab) == ["2 stars in all", "Site 2 1:35 · 17.8 m³, 2 stars"]
}

test "on a phone, the figures, the targets and a verdict with its stars show whole and apart" {
  set_time_limit(8m)
  tab = open_site()
  win(tab, 3, 700, 60)
  win(tab, 3, 650, 50)
  expect verdict(tab)[3] == "You've beaten the time record and the gravel record."
  expect_plain_panels(tab)

  // This is the longest that a verdict gets.
  finish(tab, saved(nearly_won(1)))
  tab.press("f")
  expect_plain_panels(tab)
}

fn expect_plain_panels(tab: BrowserTab) {
  for (width, height) in [(360, 640), (390, 800), (580, 620), (667, 375), (780, 360), (1280, 800)] {
    tab.resize(width, height)
    expect_apart(tab, ".stage", ".roster, .verdict, .advice")
    expect_apart(tab, ".roster", ".roster :is(h1, .site p, button, dt, dd, li)")
    expect_apart(tab, ".verdict", ".verdict :is(h2, .stars, button, dt, dd, p)")
  }
}
