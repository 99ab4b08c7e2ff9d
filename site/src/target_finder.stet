// Finds the targets that the page needs, in a worker, so that the game isn't held up.
import worker
import ./foreman/targets { targets_for }
import ./keeper
import ./play
import ./rules/layout { SiteNumber }
import ./score { Targets }

var found = Map<SiteNumber, Targets>()

// Those that were saved with a record stand in, until they're found again.
pub live known_targets = {
  var known = keeper.book.targets
  for site, targets in @found { known[site] = targets }
  known
}

// Returns none until they've been found.
pub fn targets_of(site: SiteNumber) -> Targets? { @known_targets.get(site) }

live present_site = play.game.job.number

// The present site comes first, and then any that was won before its targets were known.
live wanted: SiteNumber? = if @found.has(@present_site) {
  keeper.book.logbook.records.keys().first_where(site => not @known_targets.has(site))
} else {
  @present_site
}

task find_targets {
  run while @wanted is some(site)
  restart on @wanted

  // Someone who's skipping through the sites doesn't need a worker started for each.
  await sleep(200ms)
  loop {
    if await worker.run(() => targets_for(site)) is some(targets) {
      @found[site] = targets
      keeper.save_record(site, targets)
    }

    // The worker's script couldn't be loaded, but the network may come back.
    await sleep(5s)
  }
}
