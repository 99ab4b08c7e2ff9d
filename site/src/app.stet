// The page: a canvas that shows the site and takes the player's driving, with panels around it.
import browser
import widgets/shortcuts
import widgets/toasts
import widgets/tooltips
import ./commands
import ./fingers
import ./keeper
import ./panel/advice { Advice }
import ./panel/dashboard { Dashboard }
import ./panel/help { Help }
import ./panel/logbook_sheet { LogbookSheet }
import ./panel/question { Question }
import ./panel/roster { Roster }
import ./panel/verdict { Verdict }
import ./play

// The saved job is all that the page ever removes from the browser.
claim before Storage.set(_, key, text) { text is not none or key == "job" }

// Nothing goes around the check that the saved job isn't another tab's.
claim never uses Storage.set except [keeper.replace_job, keeper.save_record]

task hear_second_fingers { fingers.click_for_second_fingers() }

view Page() {
  var listener = shortcuts.Listener()

  fn press_key(event: KeyEvent) {
    // Keys come here from an open dialog too, if Tab has taken the focus out of it.
    if play.shows_logbook { return }
    match commands.command_for(edit @listener, event) {
      some(command) => commands.carry_out(command)
      none => play.press_key(event)
    }
  }

  <main class="dark" on.keydown={press_key(event)} on.keyup={play.release_key(event)}>
    <div class="stage">
      <Site/>
      if play.has_gpu == false {
        <p class="verdict">"This page needs WebGPU."</p>
      } else {
        <Roster/>
        <Advice/>
        <Verdict/>
      }
    </div>
    <Dashboard/>
    <toasts.ToastList/>
    <tooltips.Tooltips/>
    if play.shows_help { <Help on.close={play.show_help(false)}/> }
    if play.shows_logbook { <LogbookSheet on.close={play.show_logbook(false)}/> }
    <Question/>
  </main>
}

view Site() {
  <canvas
    role="img"
    aria-label="A building site beside a bog, seen from above"
    on.mount={play.show_on(element)}
    on.pointerdown={if event.button == 0 { play.press_pointer(event) }}
    on.pointermove={play.move_pointer(event)}
    on.pointerup={play.release_pointer(event)}
    on.pointercancel={play.release_pointer(event)}
  ></canvas>
}
