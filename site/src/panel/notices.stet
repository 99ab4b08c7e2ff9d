// Every notice that the page shows. Each passes by itself, and two go sooner if they turn untrue.
import widgets/toasts
import ../livery { name_of }
import ../rules/earth { MachineId }

const long_enough_for_a_warning = 15s

var has_told_of_other_tab = false
var has_told_of_refusal = false

pub action tell_of_fresh_start() {
  restart if running

  await show_until_stopped("A fresh start. This job can earn stars.", :info, 5s)
}

pub fn take_back_fresh_start() { tell_of_fresh_start.stop() }

pub fn tell_of_sinking(sunk: MachineId, next: MachineId) {
  toasts.show("{name_of(sunk)} has sunk. {name_of(next)} takes over.", kind: :warning)
}

// This is said once, until it's taken back. In a hidden tab it would pass unseen, so there it waits
// for the next call.
pub action tell_of_other_tab() {
  skip if running

  if @has_told_of_other_tab or not Window.is_visible() { return }
  @has_told_of_other_tab = true
  await show_until_stopped(
    "Another tab's job is saved, so this one isn't. Reloading brings that job back.",
    :warning,
    long_enough_for_a_warning,
  )
}

pub fn take_back_other_tab() {
  @has_told_of_other_tab = false
  tell_of_other_tab.stop()
}

// This is said only once.
pub fn tell_of_refusal() {
  if @has_told_of_refusal { return }
  @has_told_of_refusal = true
  warn("This browser won't save, so your job and new records will go when the page is closed.")
}

pub fn tell_of_damaged_job() { warn("Your saved job was damaged, and has been dropped.") }

fn warn(text: Str) {
  toasts.show(text, kind: :warning, duration: long_enough_for_a_warning)
}

// Stopping the action that calls this takes the notice back. Only a toast with a button can be
// taken back, so this has a blank one, which style.css hides.
fn show_until_stopped(text: Str, kind: toasts.Kind, duration: Duration) {
  _ = await toasts.show_with_button(text, "", kind: kind, duration: duration)
}
