// A notice that may stop being true before its time is up.
import widgets/toasts

// Call this from an action, and stop that to take the notice back. Only a toast with a button can
// be taken back, so this has a blank one, which style.css hides.
pub fn show_while_true(text: Str, kind: toasts.Kind = :info, duration: Duration = 5s) {
  _ = await toasts.show_with_button(text, "", kind: kind, duration: duration)
}
