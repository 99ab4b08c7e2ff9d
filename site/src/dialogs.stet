// Opens and closes the help, the logbook and the question. Each of them lets go of the controls.
import ./autosave
import ./input
import ./keeper
import ./play
import ./rules/layout { SiteNumber }

pub var shows_help = false
pub var shows_logbook = false

// While this is true the game waits, and no key or button behind the dialog works.
pub fn is_any_open() -> Bool { @shows_help or @shows_logbook or play.game.is_asking() }

pub fn show_help(is_shown: Bool) {
  @shows_help = is_shown
  input.let_go()
}

pub fn show_logbook(is_shown: Bool) {
  if is_shown { keeper.read_records() }
  @shows_logbook = is_shown
  input.let_go()
}

pub fn go_or_ask(site: SiteNumber) {
  play.go_to(site)
  if play.game.is_asking() { input.let_go() }
}

// The logbook stays open under a question, for a player who keeps their site.
pub fn choose(site: SiteNumber) {
  play.go_to(site, is_chosen: true)
  @shows_logbook = play.game.is_asking()
}

pub fn answer(is_confirmed: Bool) {
  play.answer(is_confirmed)
  autosave.drop_job_if_over()
  if is_confirmed { @shows_logbook = false }
  input.let_go()
}
