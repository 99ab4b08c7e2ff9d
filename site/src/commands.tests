fn command_of(event: KeyEvent) -> Command? {
  var listener = shortcuts.Listener()
  command_for(edit listener, event)
}

test "on a French keyboard, the key that drives ahead doesn't zoom as well" {
  expect command_of(KeyEvent { key: "z", code: "KeyW" }) is none
}

const typed: List<Text> = ["1", "2", "3", "c", "f", "g", "z", "x"]

test "whatever a driving key types, it carries out no command" {
  code = each("KeyW", "KeyA", "KeyS", "KeyD")
  for key in typed { expect command_of(KeyEvent { key, code }) is none }
}

test "a key that doesn't drive carries out the command that it types, once however long it's held" {
  for k, key in typed {
    expect command_of(KeyEvent { key, code: "KeyQ" }) == keys[k].id
    expect command_of(KeyEvent { key, code: "KeyQ", repeat: true }) is none
  }
}

// Colemak has R in the place of S.
test "a command that needs Shift works wherever its letter is" {
  expect command_of(KeyEvent { key: "R", code: each("KeyR", "KeyS"), shift: true }) == :restart
}

test "on a Russian keyboard, a letter counts as the one that has its place on a US keyboard" {
  expect command_of(KeyEvent { key: "с", code: "KeyC" }) == :chain
  expect command_of(KeyEvent { key: "а", code: "KeyF" }) == :foreman
  expect command_of(KeyEvent { key: "К", code: "KeyR", shift: true }) == :restart
  expect command_of(KeyEvent { key: "ц", code: "KeyW" }) is none
}

test "on a French keyboard, the blade's keys work without Shift" {
  expect command_of(KeyEvent { key: "&", code: "Digit1" }) == :blade(:raised)
  expect command_of(KeyEvent { key: "é", code: "Digit2" }) == :blade(:level)
}

test "on Dvorak, a letter goes by what it types" {
  expect command_of(KeyEvent { key: "c", code: "KeyI" }) == :chain
  expect command_of(KeyEvent { key: "j", code: "KeyC" }) is none
}

// The places of the help's keys on a US keyboard, in the help's order, and whether each needs
// Shift.
const places: List<(Text, Bool)> = [
  ("Digit1", false),
  ("Digit2", false),
  ("Digit3", false),
  ("KeyC", false),
  ("KeyF", false),
  ("KeyG", false),
  ("KeyZ", false),
  ("KeyX", false),
  ("KeyR", true),
  ("KeyN", true),
  ("KeyL", false),
]

// What each keyboard types in those places. Some of the last three's letters are written as marks.
table Keyboard | typed: Str {
  american     | "1 2 3 c f g z x R N l"
  russian      | "1 2 3 с а п я ч К Т д"
  greek        | "1 2 3 ψ φ γ ζ χ Ρ Ν λ"
  czech        | "+ ě š c f g z x R N l"
  arabic       | "1 2 3 ؤ ب ل ئ ء \u{64c} آ م"
  hindi        | "१ २ ३ म \u{93f} \u{941} \u{946} \u{902} ई ळ त"
  thai         | "ๅ / - แ ด เ ผ ป ฑ \u{e4c} ส"
}

test "on seven keyboards, the help's keys work in their places, and only as it lists them" {
  for k, key in each(Keyboard.all).typed.split(' ').list() {
    (code, shift) = places[k]
    press = KeyEvent { key, code, shift }
    expect command_of(press) == keys[k].id
    expect command_of(KeyEvent { ..press, repeat: true }) is none
    expect command_of(KeyEvent { ..press, ctrl: true }) is none
    expect command_of(KeyEvent { ..press, meta: true }) is none
    expect command_of(KeyEvent { ..press, alt: true }) is none
    if not key.bytes[0].is_digit() {
      expect command_of(KeyEvent { ..press, shift: not shift }) is none
    }
  }
}

test "a key that types a command's character carries that out, whichever command has its place" {
  for (code, _) in places {
    for k, key in typed { expect command_of(KeyEvent { key, code }) == keys[k].id }
    expect command_of(KeyEvent { key: "?", code }) == :help
    expect command_of(KeyEvent { key: "1", code, shift: true }) == :blade(:raised)
  }
}

test "a Latin letter, or anything that's no letter, doesn't count as the letter in its place" {
  for (code, shift) in places[3..] {
    for key in "j ç à ı ß ệ g\u{303} ; « ’ € ٣ Dead Unidentified".words().list() + [""] {
      expect command_of(KeyEvent { key, code, shift }) is none
    }
  }
}

test "a letter that isn't Latin does nothing where a US keyboard has no letter" {
  expect command_of(KeyEvent { key: "ฦ", code: "Slash", shift: true }) is none
  expect command_of(KeyEvent { key: "ж", code: each("Semicolon", "Numpad1", "Digit4", "") }) is none
}
