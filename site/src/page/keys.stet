// The page's keyboard shortcuts.
import widgets/shortcuts { Command }
import ./player

pub type Shortcut = play | stop

pub const commands = [
  Command { id: Shortcut.play, label: "Play or stop", keys: "mod+enter" },
  Command { id: Shortcut.stop, label: "Stop", keys: "escape" },
]

var listener = shortcuts.Listener()

pub fn press(event: KeyEvent) {
  shortcut = @listener.press(event, commands) else return
  match shortcut {
    :play => player.toggle()
    :stop => player.stop()
  }
}
