// A job's figures, beside its site's targets.
import ../score { Figures, Targets }
import ./words { figures_text, targets_text }

pub view Scorecard(figures: Figures, targets: Targets?) {
  <dl class="scorecard">
    <div class="figures"><dt>"This job"</dt><dd>{figures_text(figures)}</dd></div>
    <div class="targets"><dt>"Targets"</dt><dd>{targets_text(targets)}</dd></div>
  </dl>
}
