// A job's figures beside its site's targets, and the stars that they earn.
import icons { Icon }
import ../score { Figures, Targets }
import ./words { figures_text, targets_text }

pub view Scorecard(figures: Figures, targets: Targets?) {
  <dl class="scorecard">
    <div class="figures"><dt>"This job"</dt><dd>{figures_text(figures)}</dd></div>
    <div class="targets"><dt>"Targets"</dt><dd>{targets_text(targets)}</dd></div>
  </dl>
}

// `count` is none until the site's targets have been found.
pub view Stars(count: Int?) {
  label = count.map(it => it.with_noun("star", "stars")) else "Counting the stars"

  <span class="stars" role="img" aria-label={label} class.counting={count is none}>
    for k in 0..3 {
      <span class.earned={k < (count else 0)}><Icon name={icons.star}/></span>
    }
  </span>
}
