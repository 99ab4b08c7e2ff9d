// Hears the keys and pointers that drive, and lets go of them wherever a release could be missed.
import browser
import shading { Vec2, vec2 }
import ./controls { Controls, lever_for }
import ./draw/camera { View }
import ./hands { Hands }
import ./play

var hands = Hands()

// What's held now. A pointer leads to the place that `view` shows under it.
pub fn controls_in(view: View) -> Controls {
  Controls { held: @hands.levers(), target: @hands.pointing_at().map(uv => view.place_at(uv)) }
}

// A tap can be over before the next tick, so a press takes over from the foreman by itself.
pub fn press_key(event: KeyEvent) {
  // A Mac may never report a key that's let go while Cmd is down.
  if event.meta or event.key == "Meta" { let_go() }
  if lever_for(event.code) is none or event.ctrl or event.meta or event.alt { return }
  event.prevent_default()
  if event.repeat { return }
  play.take_over()
  @hands.press_key(event.code)
}

pub fn release_key(event: KeyEvent) { @hands.release_key(event.code) }

pub fn press_pointer(event: PointerEvent) {
  play.take_over()
  @hands.press_pointer(event.id, place_of(event))
}

pub fn move_pointer(event: PointerEvent) { @hands.move_pointer(event.id, place_of(event)) }

pub fn release_pointer(event: PointerEvent) { @hands.release_pointer(event.id) }

fn place_of(event: PointerEvent) -> Vec2 {
  vec2(F32(event.x / max(event.width, 1.0)), F32(event.y / max(event.height, 1.0)))
}

pub fn let_go() { @hands = Hands() }

// A key that's let go in another window is never reported.
task let_go_on_leaving {
  loop {
    await Window.wait_for(["blur"])
    let_go()
  }
}

// A context menu can swallow a release too. But a phone asks for one whenever a finger is held
// down, and on the ground that's driving.
task let_go_for_menus {
  window.on_contextmenu(event => {
    is_driving = event.pointer_type is "touch" | "pen" and @hands.pointing_at() is not none
    if is_driving { event.prevent_default() } else { let_go() }
  })
}
