import ./score { Credit }

fn win_of(site: SiteNumber, seconds: Size, tenths: Size, credit: Credit = :counts) -> Win {
  Win { site, figures: Figures { seconds, tenths }, credit }
}

test "a record has the best time and the least gravel, from whichever wins" {
  var logbook = Logbook()
  expect logbook.enter(win_of(1, 70, 200)) == Beaten {}
  expect logbook.enter(win_of(1, 100, 150)) == Beaten { gravel: true }
  expect logbook.enter(win_of(1, 120, 250)) == Beaten {}
  expect logbook.enter(win_of(1, 70, 150)) == Beaten {}
  expect logbook.records.get(1) == Figures { seconds: 70, tenths: 150 }

  expect logbook.enter(win_of(1, 69, 150)) == Beaten { time: true }
  expect logbook.enter(win_of(1, 68, 149)) == Beaten { time: true, gravel: true }
}

test "a win that doesn't count leaves no record, and beats none" {
  var logbook = Logbook()
  credit = each(Credit.aided, :won_before)
  logbook.take_in(2, Figures { seconds: 70, tenths: 200 })
  before = copy logbook
  for site in [1, 2] {
    expect logbook.enter(win_of(site, 1, 1, credit: credit)) == Beaten {}
  }

  expect logbook == before
}

test "the lowest site without a star may lie between two that have them" {
  var logbook = Logbook()
  expect logbook.lowest_without_a_star() == 1
  for site in [3, 1] { _ = logbook.enter(win_of(site, 70, 200)) }
  expect logbook.lowest_without_a_star() == 2
}

test "the total has each record's stars, once all of their targets are known" {
  var logbook = Logbook(), targets = Map<SiteNumber, Targets>()
  expect logbook.total_stars(targets) == 0

  for site in [1, 2, 344] { _ = logbook.enter(win_of(site, 90, 200)) }
  for (site, seconds) in [(1, 80), (2, 95), (3, 189)] {
    targets[site] = :set(Figures { seconds, tenths: 180 })
  }

  expect logbook.total_stars(targets) is none

  targets[344] = :unset
  expect logbook.total_stars(targets) == 1 + 2 + 3
}

expect [1, 12, 13, 24, 25].map(site => page_of(site)) == [1, 1, 2, 2, 3]
expect sites_on(2) == [13, 14, 15, 16, 17, 18, 19, 20, 21, 22, 23, 24]
