// When the page saves the job, drops it, and enters a win. keeper.stet knows how.
import browser
import ./game { News }
import ./keeper
import ./play
import ./target_finder { targets_of }

// This leaves a second to spare, so a slow frame doesn't make it more than five.
const ms_between_saves = 4000.0

// A new timer is due at once. Its times are those of frames, in milliseconds.
pub data SaveTimer { last_save: F64? = none }

pub fn SaveTimer.save_if_due(edit self, now: F64) {
  if @last_save is some(last) and now - last < ms_between_saves { return }
  keeper.save_job(play.game)
  @last_save = now
}

// Call this whenever the job may have been won, lost or left.
pub fn drop_job_if_over() {
  if not play.game.is_at_stake() { keeper.drop_job() }
}

pub fn after_tick(news: News) {
  // The job goes first, which makes room for its record.
  drop_job_if_over()
  if news.win is some(win) { keeper.enter(win, targets_of(win.site)) }
}

// A tab that's already hidden hears only pagehide as it's closed.
task save_on_leaving {
  document.on_visibilitychange(_ => if not Window.is_visible() { keeper.save_job(play.game) })
  window.on_pagehide(_ => keeper.save_job(play.game))
}
