// Runs the game's ticks at a steady rate, and draws each frame.
import ./autosave { SaveTimer }
import ./dialogs
import ./draw/camera { Stage }
import ./input
import ./picture
import ./play
import ./rules/grid { ticks_a_second }

const tick_ms = 1000.0 / ticks_a_second

pub var is_fast = false

pub fn toggle_fast() { @is_fast = not @is_fast }

task animate {
  run while picture.has_gpu == true and picture.screen is some(canvas)

  var last_frame = await Window.next_frame(), unspent = tick_ms / 4, timer = SaveTimer {}
  loop {
    now = await Window.next_frame()

    is_paused = dialogs.is_any_open()
    pace = if is_paused { 0.0 } else if @is_fast { 3.0 } else { 1.0 }

    // A hidden tab gets no frames, so the gap is limited.
    unspent += min(now - last_frame, 110.0) * pace
    last_frame = now
    stage = picture.set_stage(canvas)
    while unspent >= tick_ms {
      tick(stage)
      unspent -= tick_ms
    }

    if not is_paused { timer.save_if_due(now) }
    picture.draw(canvas)
  }
}

fn tick(stage: Stage) {
  news = play.step(input.controls_in(picture.view_on(stage)))
  autosave.after_tick(news)
  picture.after_tick(news, stage)

  // The next machine waits for a fresh press, or it would follow the last one into the bog.
  if news.sunk is not none { input.let_go() }
}
