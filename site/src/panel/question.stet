// Asks before an unfinished job on the player's site is thrown away.
import browser
import widgets/dialog
import ../dialogs
import ../play
import ./words { clock }

// A click or Tab can take the focus off both buttons, and these keys still keep the site. Only the
// window hears them when nothing has the focus.
fn keep_by_key(event: KeyboardEvent) {
  if event.key is "Enter" | " " and event.target?.as<HTMLButtonElement>() is none {
    event.prevent_default()
    dialogs.answer(false)
  }
}

pub view Question() {
  to = play.game.asks_to_go_to else return
  (title, yes) = if to.site == play.game.job.number {
    ("Start this site again?", "Start again")
  } else if to.is_chosen {
    ("Go to site {to.site}?", "Go there")
  } else {
    ("Skip this site?", "Skip it")
  }

  <dialog.AlertDialog
    class="question"
    aria-labelledby="question-title"
    aria-describedby="question-loss"
    on.close={dialogs.answer(false)}
    on.mount={window.on_keydown(event => keep_by_key(event), capture: true)}
  >
    <h2 id="question-title">{title}</h2>
    <p id="question-loss">
      "You'd lose your causeway, and all {clock(play.game.worked)} of the work on site "
      "{play.game.job.number}."
    </p>
    <footer>
      <button class="danger" on.click={dialogs.answer(true)}>{yes}</button>
      <button class="primary" autofocus on.click={dialogs.answer(false)}>"Keep this site"</button>
    </footer>
  </dialog.AlertDialog>
}
