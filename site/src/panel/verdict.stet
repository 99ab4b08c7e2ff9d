// The result of a job that's won or lost.
import ../commands { carry_out }
import ../keeper
import ../play
import ../score { Win, stars }
import ../target_finder { targets_of }
import ./scorecard { Scorecard, Stars }
import ./words { minutes_and_seconds, news_of, no_stars }

pub view Verdict() {
  if play.game.win is some(win) {
    <Victory win={win}/>
  } else if play.game.job.outcome() == :all_sunk {
    <section class="verdict">
      <h2>"The bog has all four"</h2>
      <button class="primary" on.click={carry_out(:restart)}>"Try again"</button>
    </section>
  }
}

view Victory(win: Win) {
  live targets = targets_of(win.site)
  live earned = if win.credit == :counts { @targets.map(it => stars(win.figures, it)) } else { 0 }

  <section class="verdict won">
    <h2>"Rescued in {minutes_and_seconds(win.figures.seconds)}"</h2>
    <Stars count={@earned}/>
    <Scorecard figures={win.figures} targets={@targets}/>
    <button class="primary" on.click={carry_out(:next_site)}>"Next site"</button>
    if news_of(keeper.beaten.time, keeper.beaten.gravel) is some(news) {
      <p class="news">{news}</p>
    }
    if no_stars(play.game) is some(reason) { <p class="no-stars">{reason}</p> }
  </section>
}
