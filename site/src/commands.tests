fn command_of(event: KeyEvent) -> Command? {
  var listener = shortcuts.Listener()
  command_for(edit listener, event)
}

test "on a French keyboard, the key that drives ahead doesn't zoom as well" {
  expect command_of(KeyEvent { key: "z", code: "KeyW" }) is none
}
