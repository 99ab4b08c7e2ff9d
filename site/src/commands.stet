// Everything that a button or a single key press can do.
import unicode
import widgets/shortcuts
import ./controls { lever_for }
import ./dialogs
import ./frame_loop
import ./picture
import ./play
import ./rules/machine { BladeSetting }

pub type Command =
  | blade(BladeSetting)
  | chain
  | foreman
  | survey
  | zoom
  | fast
  | restart
  | next_site
  | logbook
  | help

pub const keys: List<shortcuts.Command<Command>> = [
  key(:blade(:raised), "1", "Raise the blade"),
  key(:blade(:level), "2", "Level the blade"),
  key(:blade(:digging), "3", "Dig with the blade"),
  key(:chain, "c", "Hook or unhook the chain"),
  key(:foreman, "f", "Hand over to the foreman"),
  key(:survey, "g", "Survey the ground's strength"),
  key(:zoom, "z", "Zoom in or out"),
  key(:fast, "x", "Run three times as fast"),
  key(:restart, "shift+r", "Start this site again"),
  key(:next_site, "shift+n", "Go to the next site"),
  key(:logbook, "l", "Open the logbook"),
  key(:help, "?", "Show how to play"),
]

fn key(id: Command, pressed: shortcuts.Keys, label: Str) -> shortcuts.Command<Command> {
  shortcuts.Command { id, label, keys: pressed }
}

// Driving goes by a key's place and a command by its letter, so on some keyboards they meet. That
// key drives, unless Shift is held. A key that types no command may still have the place of one.
pub fn command_for(edit listener: shortcuts.Listener, event: KeyEvent) -> Command? {
  is_driving = lever_for(event.code) is not none and not event.shift
  if event.repeat or is_driving { return none }
  listener.press(event, keys)
    else listener.press(KeyEvent { ..event, key: try us_key(event) }, keys)
}

// What a US keyboard has in this key's place, if the key should count as that.
fn us_key(event: KeyEvent) -> Text? {
  if event.code.strip_prefix("Digit") is some(digit) and not event.shift { return digit }
  letter = try event.code.strip_prefix("Key")
  if is_non_latin_letter(try event.key.chars.first()) { letter.lower_ascii() } else { none }
}

// Hindi, Thai and Arabic write some of their letters as marks.
fn is_non_latin_letter(c: Char) -> Bool {
  (unicode.is_letter(c) or unicode.mark_category(c) is not none) and unicode.script(c) != :latin
}

pub fn carry_out(command: Command) {
  if dialogs.is_any_open() { return }
  match command {
    :blade(setting) => play.set_blade(setting)
    :chain => play.toggle_chain()
    :foreman => play.toggle_foreman()
    :survey => picture.toggle_survey()
    :zoom => picture.toggle_zoom()
    :fast => frame_loop.toggle_fast()
    :restart => dialogs.go_or_ask(play.game.job.number)
    :next_site => dialogs.go_or_ask(play.game.job.number + 1)
    :logbook => dialogs.show_logbook(true)
    :help => dialogs.show_help(true)
  }
}
