// Asks before an unfinished job on the player's site is thrown away.
import widgets/dialog
import ../play
import ./words { clock }

pub view Question() {
  // A click beside the buttons moves the focus to the dialog, where these keys still keep the site.
  fn press_key(event: KeyEvent) {
    if event.target_is_self and event.key is "Enter" | " " {
      event.prevent_default()
      play.answer(false)
    }
  }

  number = play.game.asks_to_go_to else return
  is_restart = number == play.game.job.number

  <dialog.AlertDialog
    class="question"
    aria-labelledby="question-title"
    aria-describedby="question-loss"
    on.close={play.answer(false)}
    on.keydown={press_key(event)}
  >
    <h2 id="question-title">
      if is_restart { "Start this site again?" } else { "Skip this site?" }
    </h2>
    <p id="question-loss">
      "You'd lose your causeway, and all {clock(play.game.worked)} of the work on site "
      "{play.game.job.number}."
    </p>
    <footer>
      <button class="danger" on.click={play.answer(true)}>
        if is_restart { "Start again" } else { "Skip it" }
      </button>
      <button class="primary" autofocus on.click={play.answer(false)}>"Keep this site"</button>
    </footer>
  </dialog.AlertDialog>
}
