// What the browser keeps from one visit to the next.
import page
import storage
import widgets/toasts
import ./game { Game }
import ./logbook { Beaten, Logbook }
import ./rules/layout { SiteNumber }
import ./saved_job { SavedJob, id_in, read_job }
import ./saved_record { SavedRecord, read_record, record_prefix }
import ./score { Targets, Win }

const job_key = "job"

type Find = nothing | damaged | job(SavedJob)

// The records, and the targets that were saved with them.
pub data Book { logbook: Logbook = Logbook(), targets: Map<SiteNumber, Targets> = Map() }

// What was saved when the page opened.
var at_opening = look_for_job()

// The id that this tab's job is saved under, once it has been.
var job_id: Text? = if @at_opening is :job(saved) { saved.id } else { none }
var has_warned = false

// This has whatever the browser wouldn't save, too.
pub var book = Book {}.with_saved_records()

// A tab saves only the records that it has had a hand in.
var sites_won = Set<SiteNumber>()

// What the latest win did to its site's record.
pub var beaten = Beaten {}

live other_tabs = storage.watch(record_prefix, on.outside_change: read_records())

fn look_for_job() -> Find {
  text = Storage.get(:local, job_key) else return :nothing
  :job(read_job(text) else return :damaged)
}

pub fn first_game() -> Game {
  if @at_opening is :job(saved) { return Game.bring_back(saved.progress) }
  Game(site: @book.logbook.lowest_without_a_star())
}

task drop_damaged_job {
  if @at_opening is :damaged {
    _ = Storage.set(:local, job_key, none)
    toasts.show("Your saved job was damaged, and has been dropped.", kind: :warning, duration: 15s)
  }
}

// A job that's still waiting is as it was saved, and another tab may have gone on with it since.
pub fn save_job(game: Game) {
  if not game.is_at_stake() or game.is_waiting { return }
  id = @job_id else page.uuid()
  store(job_key, SavedJob { id, progress: game.progress() }.text())
  @job_id = id
}

// Call this whenever the job may have been won, lost or left. Another tab's job is left alone.
pub fn drop_job_if_over(game: Game) {
  if game.is_at_stake() { return }
  id = @job_id.take() else return
  text = Storage.get(:local, job_key) else return
  if id_in(text) == id { _ = Storage.set(:local, job_key, none) }
}

fn Book.with_saved_records(take self) -> Book {
  for key in Storage.keys(:local) {
    if not key.starts_with(record_prefix) { continue }
    text = Storage.get(:local, key) else continue
    saved = read_record(text) else continue
    @logbook.take_in(saved.site, saved.best)
    if saved.targets is some(targets) { @targets[saved.site] = targets }
  }

  self
}

// A tab that the browser has put to sleep doesn't hear of other tabs' records.
pub fn read_records() { @book = @book.with_saved_records() }

pub fn enter(win: Win, targets: Targets?) {
  read_records()
  @beaten = @book.logbook.enter(win)
  if win.credit != :counts { return }
  @sites_won.add(win.site)
  save_record(win.site, targets)
}

// Call this again when a site's targets are found, in case its win came first.
pub fn save_record(site: SiteNumber, targets: Targets?) {
  if @sites_won.has(site) and @book.logbook.records.get(site) is some(best) {
    saved = SavedRecord { site, best, targets }
    store(saved.key(), saved.text())
  }
}

fn store(key: Str, text: Str) {
  if Storage.set(:local, key, text) or @has_warned { return }
  @has_warned = true
  toasts.show(
    "This browser won't save, so your job and new records will go when the page is closed.",
    kind: :warning,
    duration: 15s,
  )
}
