// The logbook: a page of sites to choose from, each with its stars and its record.
import extra/data_table/pagination { Pagination }
import widgets/dialog
import ../dialogs
import ../keeper
import ../logbook { page_of, sites_on }
import ../play
import ../rules/layout { SiteNumber }
import ../score { stars }
import ../target_finder { targets_of }
import ./scorecard { Stars }
import ./words { figures_text }

pub view LogbookSheet(on.close) {
  var page = page_of(play.game.job.number)

  live total = keeper.book.logbook.total_stars(target_finder.known_targets)

  // The sites never end, so there's always a page beyond the last that anyone has been to.
  live furthest = keeper.book.logbook.records.keys().max() else 1
  live page_count = max(@page, page_of(max(@furthest, play.game.job.number))) + 1

  <dialog.Dialog class="logbook" aria-label="Logbook" on.close={on.close()}>
    <header>
      <h2>"Logbook"</h2>
      <p class="total">
        if @total is some(total) {
          "{total.with_noun("star", "stars")} in all"
        } else {
          "Counting the stars…"
        }
      </p>
    </header>
    <ul aria-label="Sites">
      for site in sites_on(@page) { <li><Entry site={site}/></li> }
    </ul>
    <footer>
      <Pagination
        page={@page}
        page_count={@page_count}
        label="Logbook pages"
        on.change={@page = value}
      />
      <button on.click={on.close()}>"Close"</button>
    </footer>
  </dialog.Dialog>
}

view Entry(site: SiteNumber) {
  live record = keeper.book.logbook.records.get(site)
  live is_present = site == play.game.job.number

  <button
    class="plain"
    aria-current={@is_present}
    autofocus={@is_present}
    on.click={dialogs.choose(site)}
  >
    <b>"Site {site}"</b>
    if @record is some(best) {
      <Stars count={targets_of(site).map(targets => stars(best, targets))}/>
      <span class="record">{figures_text(best)}</span>
    } else {
      <Stars count={0}/>
      <span class="record muted">"No record"</span>
    }
  </button>
}
