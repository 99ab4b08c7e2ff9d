// What the browser keeps from one visit to the next.
import page
import storage
import ./game { Game, Progress }
import ./logbook { Beaten, Logbook }
import ./panel/notices
import ./rules/layout { SiteNumber }
import ./saved_job { SavedJob, read_job }
import ./saved_record { SavedRecord, read_record, record_prefix }
import ./score { Targets, Win }

const job_key = "job"

// A job, and the very text that it was saved as.
data Save { progress: Progress, text: Text }

type Find = nothing | damaged(text: Text) | job(Save)

// The records, and the targets that were saved with them.
pub data Book { logbook: Logbook = Logbook(), targets: Map<SiteNumber, Targets> = Map() }

// What was saved when the page opened.
var at_opening = look_for_job()

// What this tab last saved or brought back, until that job is over.
var own: Save? = if @at_opening is :job(saved) { saved } else { none }

// This has whatever the browser wouldn't save, too.
pub var book = Book {}.with_saved_records()

// A tab saves only the records that it has had a hand in.
var sites_won = Set<SiteNumber>()

// What the latest win did to its site's record.
pub var beaten = Beaten {}

live other_tabs = storage.watch(record_prefix, on.outside_change: read_records())

fn look_for_job() -> Find {
  text = Storage.get(:local, job_key) else return :nothing
  saved = read_job(text) else return :damaged(text)
  :job(Save { progress: saved.progress, text })
}

pub fn first_game() -> Game {
  if @at_opening is :job(saved) { return Game.bring_back(saved.progress) }
  Game(site: @book.logbook.lowest_without_a_star())
}

task drop_damaged_job {
  if @at_opening is :damaged(text) {
    _ = replace_job(text, none)
    notices.tell_of_damaged_job()
  }
}

type Attempt = done | refused | anothers

// Saves a job's text, or with none drops the job. `seen` is what this tab last saved or read, and
// anything else that's there is another tab's work.
fn replace_job(seen: Str?, text: Str?) -> Attempt {
  claim before Storage.set(_, _, _) {
    last Storage.get(:local, "job") returned found and (found is none or found == seen)
  }

  if Storage.get(:local, job_key) is some(found) and found != seen { return :anothers }
  if Storage.set(:local, job_key, text) { :done } else { :refused }
}

// A job that hasn't changed isn't saved again, since another tab may have ended it.
pub fn save_job(game: Game) {
  if not game.is_at_stake() { return }
  progress = game.progress()
  if @own?.progress == progress { return }
  text = SavedJob { id: page.uuid(), progress }.text()
  match replace_job(@own?.text, text) {
    :done => {
      @own = Save { progress, text }
      notices.take_back_other_tab()
    }
    :refused => notices.tell_of_refusal()
    :anothers => notices.tell_of_other_tab()
  }
}

// Drops the job that this tab saved or brought back, if there is one.
pub fn drop_job() {
  save = @own.take() else return
  if replace_job(save.text, none) == :anothers { notices.tell_of_other_tab() }
}

fn Book.with_saved_records(take self) -> Book {
  for key in Storage.keys(:local) {
    if not key.starts_with(record_prefix) { continue }
    text = Storage.get(:local, key) else continue
    saved = read_record(text) else continue
    @logbook.take_in(saved.site, saved.best)
    if saved.targets is some(targets) { @targets[saved.site] = targets }
  }

  self
}

// A tab that the browser has put to sleep doesn't hear of other tabs' records.
pub fn read_records() { @book = @book.with_saved_records() }

pub fn enter(win: Win, targets: Targets?) {
  read_records()
  @beaten = @book.logbook.enter(win)
  if win.credit != :counts { return }
  @sites_won.add(win.site)
  save_record(win.site, targets)
}

// Call this again when a site's targets are found, in case its win came first.
pub fn save_record(site: SiteNumber, targets: Targets?) {
  claim before Storage.set(_, key, _) { key != "job" }

  if @sites_won.has(site) and @book.logbook.records.get(site) is some(best) {
    saved = SavedRecord { site, best, targets }
    if not Storage.set(:local, saved.key(), saved.text()) { notices.tell_of_refusal() }
  }
}
