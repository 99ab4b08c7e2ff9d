// The game that's on the page, and every way that the page has of changing it.
import ./controls { Controls }
import ./game { News }
import ./keeper
import ./panel/notices
import ./rules/layout { SiteNumber }
import ./rules/machine { BladeSetting }

pub var game = keeper.first_game()

pub fn set_blade(setting: BladeSetting) { announce_if_afresh(@game.set_blade(setting)) }
pub fn toggle_chain() { announce_if_afresh(@game.toggle_chain()) }
pub fn toggle_foreman() { announce_if_afresh(@game.toggle_foreman()) }
pub fn take_over() { announce_if_afresh(@game.take_over()) }

fn announce_if_afresh(started_afresh: Bool) {
  if started_afresh { notices.tell_of_fresh_start() }
}

pub fn go_to(site: SiteNumber, is_chosen: Bool = false) { @game.go_to(site, is_chosen: is_chosen) }

pub fn answer(is_confirmed: Bool) {
  if is_confirmed { @game.confirm() } else { @game.keep_site() }
  keeper.drop_job_if_over(@game)
}

pub fn step(controls: Controls) -> News { @game.step(controls) }
