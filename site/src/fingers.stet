// A browser sends no click for a tap that shares the screen with another finger, such as the one
// that's driving. This sends that click, to any button on the page.
import browser

// `button` is the one that it landed on, until it slides off.
data Finger { id: Int, button: HTMLButtonElement?, had_company: Bool }

pub fn click_for_second_fingers() {
  window.on_pointerdown(event => land(event), capture: true)
  window.on_pointermove(event => slide(event), capture: true)
  window.on_pointerup(event => lift(event), capture: true)
  window.on_pointercancel(event => forget(event), capture: true)

  // This comes just after the finger's pointerup. It stops any browser that would click as well.
  window.on_touchend(event => if @has_clicked and event.cancelable { event.prevent_default() })
}

var fingers: List<Finger> = []

// Whether the last finger to lift was given a click.
var has_clicked = false

fn land(event: browser.PointerEvent) {
  if event.pointer_type == "mouse" { return }
  for edit finger in @fingers { finger.had_company = true }
  button = if event.pointer_type == "touch" { under(event)?.closest("button") } else { none }
  @fingers.push(Finger { id: event.pointer_id, button, had_company: not @fingers.is_empty() })
}

fn slide(event: browser.PointerEvent) {
  for edit finger in @fingers {
    if finger.id == event.pointer_id and finger.button?.contains(under(event)) == false {
      finger.button = none
    }
  }
}

fn lift(event: browser.PointerEvent) {
  slide(event)
  tapped = @fingers.first_where(it => it.id == event.pointer_id and it.had_company)?.button
  forget(event)
  @has_clicked = tapped is not none
  if tapped is some(button) { click(button) }
}

fn forget(event: browser.PointerEvent) { @fingers.retain(finger => finger.id != event.pointer_id) }

// A finger's events all go to where it landed, so their target doesn't say where it is now.
fn under(event: browser.PointerEvent) -> Element? {
  document.element_from_point(event.client_x, event.client_y)
}

action click(button: HTMLButtonElement) {
  overlap if running

  await button.click()
}
