// A button that carries out a command, and whose tooltip names the key that does the same.
import ../commands { Command }

pub view CommandButton(command: Command, children: view(), ...button) {
  shortcut = commands.keys.first_where(key => key.id == command) else return
  <button
    data-tip={shortcut.label}
    data-tip-keys={shortcut.keys.upper_ascii()}
    on.click={commands.carry_out(command)}
    ...
  >
    children()
  </button>
}
