// The page: a canvas that shows the site and takes the player's driving, with panels around it.
import browser
import widgets/shortcuts
import widgets/toasts
import widgets/tooltips
import ./commands
import ./dialogs
import ./fingers
import ./input
import ./keeper
import ./panel/advice { Advice }
import ./panel/dashboard { Dashboard }
import ./panel/help { Help }
import ./panel/logbook_sheet { LogbookSheet }
import ./panel/question { Question }
import ./panel/roster { Roster }
import ./panel/verdict { Verdict }
import ./picture

// The saved job is all that the page ever removes from the browser.
claim before Storage.set(_, key, text) { text is not none or key == "job" }

// Nothing goes around the check that the saved job isn't another tab's.
claim never uses Storage.set except [keeper.replace_job, keeper.save_record]

task hear_second_fingers { fingers.click_for_second_fingers() }

view Page() {
  var listener = shortcuts.Listener()

  fn press_key(event: KeyEvent) {
    if dialogs.is_any_open() { return }
    match commands.command_for(edit @listener, event) {
      some(command) => commands.carry_out(command)
      none => input.press_key(event)
    }
  }

  <main class="dark" on.keydown={press_key(event)} on.keyup={input.release_key(event)}>
    <div class="stage">
      <Site/>
      if picture.has_gpu == false {
        <p class="verdict">"This page needs WebGPU."</p>
      } else {
        <Roster/>
        <Advice/>
        <Verdict/>
      }
    </div>
    <Dashboard/>
    <toasts.ToastList/>
    <tooltips.Tooltips/>
    if dialogs.shows_help { <Help on.close={dialogs.show_help(false)}/> }
    if dialogs.shows_logbook { <LogbookSheet on.close={dialogs.show_logbook(false)}/> }
    <Question/>
  </main>
}

view Site() {
  <canvas
    role="img"
    aria-label="A building site beside a bog, seen from above"
    on.mount={picture.show_on(element)}
    on.pointerdown={if event.button == 0 { input.press_pointer(event) }}
    on.pointermove={input.move_pointer(event)}
    on.pointerup={input.release_pointer(event)}
    on.pointercancel={input.release_pointer(event)}
  ></canvas>
}
