// Each site's record: its best time and its least gravel, which may come from different wins.
import ./rules/layout { SiteNumber }
import ./score { Figures, Targets, Win, stars }

pub type Logbook { pub readonly records: Map<SiteNumber, Figures> = Map() }
  // A record is never lost, and never gets worse.
  claim every pub method {
    every site, was in old @records {
      @records.get(site) is some(now) and now.seconds <= was.seconds and now.tenths <= was.tenths
    }
  }

pub fn Logbook.new() -> Logbook { Logbook {} }

// Which parts of a record a win has beaten. A site's first win has none to beat.
pub data Beaten { time: Bool = false, gravel: Bool = false }

pub fn Logbook.enter(edit self, win: Win) -> Beaten {
  claim if win.credit == :counts {
    keeps_the_best(old self, self, win.site, win.figures)
  } else {
    identical(self, old self)
  }

  claim if (old @records).get(win.site) is some(was) and @records.get(win.site) is some(now) {
    result == Beaten { time: now.seconds < was.seconds, gravel: now.tenths < was.tenths }
  } else {
    result == Beaten {}
  }

  if win.credit != :counts { return Beaten {} }
  best = @records.get(win.site) else win.figures
  beaten = Beaten {
    time: win.figures.seconds < best.seconds,
    gravel: win.figures.tenths < best.tenths,
  }

  @take_in(win.site, win.figures)
  beaten
}

// Takes in a record from an earlier visit, or from another tab.
pub fn Logbook.take_in(edit self, site: SiteNumber, figures: Figures) {
  claim keeps_the_best(old self, self, site, figures)

  best = @records.get(site) else figures
  @records[site] = Figures {
    seconds: min(best.seconds, figures.seconds),
    tenths: min(best.tenths, figures.tenths),
  }
}

// The site's record has the better of each figure, and no other site's has changed.
spec fn keeps_the_best(
  before: Logbook,
  after: Logbook,
  site: SiteNumber,
  figures: Figures,
) -> Bool {
  now = after.records.get(site) else return false
  is_best = match before.records.get(site) {
    some(was) => now.seconds == min(was.seconds, figures.seconds)
      and now.tenths == min(was.tenths, figures.tenths)
    none => now == figures
  }

  is_best and every other: SiteNumber {
    other == site or after.records.get(other) == before.records.get(other)
  }
}

// Any record is worth a star.
pub fn Logbook.lowest_without_a_star(self) -> SiteNumber {
  claim not @records.has(result) and every site in 1..result { @records.has(site) }

  var site: SiteNumber = 1
  while @records.has(site) { site += 1 }
  site
}

// Returns none until every site that has a record has its targets too.
pub fn Logbook.total_stars(self, targets: Map<SiteNumber, Targets>) -> Int? {
  var total = 0
  for site, best in @records { total += stars(best, try targets.get(site)) }
  total
}

const sites_a_page = 12

// The first page is 1.
pub fn page_of(site: SiteNumber) -> Int { (site - 1) / sites_a_page + 1 }

pub fn sites_on(page: Int) -> List<SiteNumber> {
  require page >= 1

  List.filled_by(sites_a_page, k => (page - 1) * sites_a_page + k + 1)
}
