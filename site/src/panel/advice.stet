// The strip at the foot of the picture, which says what to do next.
import ../play
import ./words { advice, no_stars }

pub view Advice() {
  live warning = if play.game.is_at_stake() { no_stars(play.game) } else { none }

  <div class="advice">
    <div aria-live="polite">
      if @warning is some(warning) { <p class="no-stars">{warning}</p> }
    </div>
    <p role="status">{advice(play.game)}</p>
  </div>
}
