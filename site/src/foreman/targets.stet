// Sets a site's targets, by letting the foreman play it through.
import ../rules/job { Job }
import ../rules/layout { SiteNumber }
import ../score { Figures, Targets, gravel_laid }
import ./foreman { Foreman }

// This plays up to ten minutes of the game, so a page has a worker call it.
pub fn targets_for(site: SiteNumber) -> Targets {
  var job = Job(site), foreman = Foreman()
  while job.outcome() == :under_way and foreman.task != :beaten {
    order = foreman.drive(edit job)
    job.step(order)
  }

  if job.outcome() != :rescued { return :unset }
  :set(Figures(a_quarter_more(job.tick), a_quarter_more(gravel_laid(job.earth))))
}

fn a_quarter_more(amount: Size) -> Size { amount + amount / 4 }
