// Finds the targets that the page needs, in a worker, so that the game isn't held up.
import worker
import ./foreman/targets { targets_for }
import ./keeper
import ./play
import ./rules/layout { SiteNumber }
import ./score { Targets }

var found = Map<SiteNumber, Targets>()

// Returns none until they've been found.
pub fn targets_of(site: SiteNumber) -> Targets? {
  @found.get(site) else keeper.book.targets.get(site)
}

live present_site = play.game.job.number
live wanted: SiteNumber? = if @found.has(@present_site) { none } else { @present_site }

task find_targets {
  run while @wanted is some(site)
  restart on @wanted

  // Someone who's skipping through the sites doesn't need a worker started for each.
  await sleep(200ms)
  loop {
    if await worker.run(() => targets_for(site)) is some(targets) { @found[site] = targets }

    // The worker's script couldn't be loaded, but the network may come back.
    await sleep(5s)
  }
}
