// What lies over the picture: the rescue list, a line of advice, and the result of a job.
import icons { Icon }
import ../commands { carry_out }
import ../keeper
import ../livery { livery_of, name_of }
import ../play
import ../rules/earth { fleet_size }
import ../score { Win, stars }
import ../target_finder { targets_of }
import ./command_button { CommandButton }
import ./scorecard { Scorecard, Stars }
import ./words { advice, clock, minutes_and_seconds, news_of, no_stars, standing }

pub view Roster() {
  live fleet = play.game.job.fleet

  <aside class="roster">
    <h1>"Bulldozer Rescue"</h1>
    <div class="site">
      <p>"Site {play.game.job.number} · {clock(play.game.worked)}"</p>
      <CommandButton command={:restart} class="ghost icon small" aria-label="Start this site again">
        <Icon name={icons.rotate_ccw}/>
      </CommandButton>
      <CommandButton command={:next_site} class="ghost icon small" aria-label="Skip this site">
        <Icon name={icons.skip_forward}/>
      </CommandButton>
    </div>
    <Scorecard figures={play.game.figures()} targets={targets_of(play.game.job.number)}/>
    <ul aria-label="Rescue list">
      for id in 0..fleet_size {
        paint = livery_of(id).paint
        <li class.sunk={@fleet.duties[id] == :sunk}>
          <span
            class="swatch"
            style.background-color="rgb({paint >> 16} {(paint >> 8) & 255} {paint & 255})"
          ></span>
          <b>{name_of(id)}</b>
          " "
          <span class="standing">{standing(@fleet, id)}</span>
        </li>
      }
    </ul>
  </aside>
}

pub view Advice() {
  live warning = if play.game.is_at_stake() { no_stars(play.game) } else { none }

  <div class="advice">
    <div aria-live="polite">
      if @warning is some(warning) { <p class="no-stars">{warning}</p> }
    </div>
    <p role="status">{advice(play.game)}</p>
  </div>
}

pub view Verdict() {
  if play.game.win is some(win) {
    <Victory win={win}/>
  } else if play.game.job.outcome() == :all_sunk {
    <section class="verdict">
      <h2>"The bog has all four"</h2>
      <button class="primary" on.click={carry_out(:restart)}>"Try again"</button>
    </section>
  }
}

view Victory(win: Win) {
  live targets = targets_of(win.site)
  live earned = if win.credit == :counts { @targets.map(it => stars(win.figures, it)) } else { 0 }

  <section class="verdict won">
    <h2>"Rescued in {minutes_and_seconds(win.figures.seconds)}"</h2>
    <Stars count={@earned}/>
    <Scorecard figures={win.figures} targets={@targets}/>
    <button class="primary" on.click={carry_out(:next_site)}>"Next site"</button>
    if news_of(keeper.beaten.time, keeper.beaten.gravel) is some(news) {
      <p class="news">{news}</p>
    }
    if no_stars(play.game) is some(reason) { <p class="no-stars">{reason}</p> }
  </section>
}
