// What the browser keeps from one visit to the next.
import page
import widgets/toasts
import ./game { Game }
import ./saved_job { SavedJob, id_in, read_job }

const job_key = "job"

type Find = nothing | damaged | job(SavedJob)

// What was saved when the page opened.
var at_opening = look_for_job()

// The id that this tab's job is saved under, once it has been.
var job_id: Text? = if @at_opening is :job(saved) { saved.id } else { none }
var has_warned = false

fn look_for_job() -> Find {
  text = Storage.get(:local, job_key) else return :nothing
  :job(read_job(text) else return :damaged)
}

pub fn first_game() -> Game {
  if @at_opening is :job(saved) { Game.bring_back(saved.progress) } else { Game() }
}

task drop_damaged_job {
  if @at_opening is :damaged {
    _ = Storage.set(:local, job_key, none)
    toasts.show("Your saved job was damaged, and has been dropped.", kind: :warning, duration: 15s)
  }
}

// A job that's still waiting is as it was saved, and another tab may have gone on with it since.
pub fn save_job(game: Game) {
  if not game.is_at_stake() or game.is_waiting { return }
  id = @job_id else page.uuid()
  store(job_key, SavedJob { id, progress: game.progress() }.text())
  @job_id = id
}

// Call this whenever the job may have been won, lost or left. Another tab's job is left alone.
pub fn drop_job_if_over(game: Game) {
  if game.is_at_stake() { return }
  id = @job_id.take() else return
  text = Storage.get(:local, job_key) else return
  if id_in(text) == id { _ = Storage.set(:local, job_key, none) }
}

fn store(key: Str, text: Str) {
  if Storage.set(:local, key, text) or @has_warned { return }
  @has_warned = true
  toasts.show(
    "This browser won't save, so your job and new records will go when the page is closed.",
    kind: :warning,
    duration: 15s,
  )
}
