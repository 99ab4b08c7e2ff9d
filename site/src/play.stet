// The game that's on the page, every way of changing it, and the notices that follow from those.
import ./controls { Controls }
import ./game { News }
import ./keeper
import ./panel/notices
import ./rules/layout { SiteNumber }
import ./rules/machine { BladeSetting }

// Passing this to a function that changes a var copies the whole site, which is too slow for a
// tick.
pub var game = keeper.first_game()

pub fn set_blade(setting: BladeSetting) { announce_if_afresh(@game.set_blade(setting)) }
pub fn toggle_chain() { announce_if_afresh(@game.toggle_chain()) }
pub fn toggle_foreman() { announce_if_afresh(@game.toggle_foreman()) }
pub fn take_over() { announce_if_afresh(@game.take_over()) }

fn announce_if_afresh(started_afresh: Bool) {
  if started_afresh { notices.tell_of_fresh_start() }
}

pub fn go_to(site: SiteNumber, is_chosen: Bool = false) { @game.go_to(site, is_chosen: is_chosen) }

pub fn answer(is_confirmed: Bool) {
  if is_confirmed { @game.confirm() } else { @game.keep_site() }
}

pub fn step(controls: Controls) -> News {
  news = @game.step(controls)
  if not @game.can_earn_stars() { notices.take_back_fresh_start() }
  if news.sunk is some(sunk) and @game.job.fleet.driver is some(next) {
    notices.tell_of_sinking(sunk, next)
  }

  news
}
