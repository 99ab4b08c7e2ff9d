fn command_of(event: KeyEvent) -> Command? {
  var listener = shortcuts.Listener()
  command_for(edit listener, event)
}

test "on a French keyboard, the key that drives ahead doesn't zoom as well" {
  expect command_of(KeyEvent { key: "z", code: "KeyW" }) is none
}

const typed: List<Text> = ["1", "2", "3", "c", "f", "g", "z", "x"]

test "whatever a driving key types, it carries out no command" {
  code = each("KeyW", "KeyA", "KeyS", "KeyD")
  for key in typed { expect command_of(KeyEvent { key, code }) is none }
}

test "any other key carries out the command that it types, once however long it's held" {
  for k, key in typed {
    expect command_of(KeyEvent { key, code: "KeyQ" }) == keys[k].id
    expect command_of(KeyEvent { key, code: "KeyQ", repeat: true }) is none
  }
}

// Colemak has R in the place of S.
test "a command that needs Shift works wherever its letter is" {
  expect command_of(KeyEvent { key: "R", code: each("KeyR", "KeyS"), shift: true }) == :restart
}

test "on a Russian keyboard, a letter counts as the one that has its place on a US keyboard" {
  expect command_of(KeyEvent { key: "с", code: "KeyC" }) == :chain
  expect command_of(KeyEvent { key: "а", code: "KeyF" }) == :foreman
  expect command_of(KeyEvent { key: "К", code: "KeyR", shift: true }) == :restart
  expect command_of(KeyEvent { key: "ц", code: "KeyW" }) is none
}

test "on a French keyboard, the blade's keys work without Shift" {
  expect command_of(KeyEvent { key: "&", code: "Digit1" }) == :blade(:raised)
  expect command_of(KeyEvent { key: "é", code: "Digit2" }) == :blade(:level)
}

test "on Dvorak, a letter goes by what it types" {
  expect command_of(KeyEvent { key: "c", code: "KeyI" }) == :chain
  expect command_of(KeyEvent { key: "j", code: "KeyC" }) is none
}
