// What the browser keeps from one visit to the next.
import page
import storage
import widgets/toasts
import ./game { Game, Progress }
import ./logbook { Beaten, Logbook }
import ./panel/passing_notice { show_while_true }
import ./rules/layout { SiteNumber }
import ./saved_job { SavedJob, read_job }
import ./saved_record { SavedRecord, read_record, record_prefix }
import ./score { Targets, Win }

const job_key = "job"

// A job, and the very text that it was saved as.
data Save { progress: Progress, text: Text }

type Find = nothing | damaged(text: Text) | job(Save)

// The records, and the targets that were saved with them.
pub data Book { logbook: Logbook = Logbook(), targets: Map<SiteNumber, Targets> = Map() }

// What was saved when the page opened.
var at_opening = look_for_job()

// What this tab last saved or brought back, until that job is over.
var own: Save? = if @at_opening is :job(saved) { saved } else { none }
var has_warned = false
var has_told_of_other_tab = false

// This has whatever the browser wouldn't save, too.
pub var book = Book {}.with_saved_records()

// A tab saves only the records that it has had a hand in.
var sites_won = Set<SiteNumber>()

// What the latest win did to its site's record.
pub var beaten = Beaten {}

live other_tabs = storage.watch(record_prefix, on.outside_change: read_records())

fn look_for_job() -> Find {
  text = Storage.get(:local, job_key) else return :nothing
  saved = read_job(text) else return :damaged(text)
  :job(Save { progress: saved.progress, text })
}

pub fn first_game() -> Game {
  if @at_opening is :job(saved) { return Game.bring_back(saved.progress) }
  Game(site: @book.logbook.lowest_without_a_star())
}

task drop_damaged_job {
  if @at_opening is :damaged(text) {
    _ = replace_job(text, none)
    toasts.show("Your saved job was damaged, and has been dropped.", kind: :warning, duration: 15s)
  }
}

type Attempt = done | refused | anothers

// Saves a job's text, or with none drops the job. `seen` is what this tab last saved or read, and
// anything else that's there is another tab's work.
fn replace_job(seen: Str?, text: Str?) -> Attempt {
  claim before Storage.set(_, _, _) {
    last Storage.get(:local, "job") returned found and (found is none or found == seen)
  }

  if Storage.get(:local, job_key) is some(found) and found != seen { return :anothers }
  if Storage.set(:local, job_key, text) { :done } else { :refused }
}

// A job that hasn't changed isn't saved again, since another tab may have ended it.
pub fn save_job(game: Game) {
  if not game.is_at_stake() { return }
  progress = game.progress()
  if @own?.progress == progress { return }
  text = SavedJob { id: page.uuid(), progress }.text()
  match replace_job(@own?.text, text) {
    :done => {
      (@own, @has_told_of_other_tab) = (Save { progress, text }, false)
      tell_of_other_tab.stop()
    }
    :refused => warn_of_refusal()
    :anothers => tell_of_other_tab()
  }
}

// Call this whenever the job may have been won, lost or left.
pub fn drop_job_if_over(game: Game) {
  if game.is_at_stake() { return }
  save = @own.take() else return
  if replace_job(save.text, none) == :anothers { tell_of_other_tab() }
}

// In a hidden tab the notice would pass unseen, so it waits for the next try.
action tell_of_other_tab() {
  skip if running

  if @has_told_of_other_tab or not Window.is_visible() { return }
  @has_told_of_other_tab = true
  await show_while_true(
    "Another tab's job is saved, so this one isn't. Reloading brings that job back.",
    kind: :warning,
    duration: 15s,
  )
}

fn Book.with_saved_records(take self) -> Book {
  for key in Storage.keys(:local) {
    if not key.starts_with(record_prefix) { continue }
    text = Storage.get(:local, key) else continue
    saved = read_record(text) else continue
    @logbook.take_in(saved.site, saved.best)
    if saved.targets is some(targets) { @targets[saved.site] = targets }
  }

  self
}

// A tab that the browser has put to sleep doesn't hear of other tabs' records.
pub fn read_records() { @book = @book.with_saved_records() }

pub fn enter(win: Win, targets: Targets?) {
  read_records()
  @beaten = @book.logbook.enter(win)
  if win.credit != :counts { return }
  @sites_won.add(win.site)
  save_record(win.site, targets)
}

// Call this again when a site's targets are found, in case its win came first.
pub fn save_record(site: SiteNumber, targets: Targets?) {
  claim before Storage.set(_, key, _) { key != "job" }

  if @sites_won.has(site) and @book.logbook.records.get(site) is some(best) {
    saved = SavedRecord { site, best, targets }
    if not Storage.set(:local, saved.key(), saved.text()) { warn_of_refusal() }
  }
}

fn warn_of_refusal() {
  if @has_warned { return }
  @has_warned = true
  toasts.show(
    "This browser won't save, so your job and new records will go when the page is closed.",
    kind: :warning,
    duration: 15s,
  )
}
