// The keyboard's shortcuts.
import widgets/shortcuts { Command }
import ./game
import ./hint

pub type Shortcut = twist | rotate | undo | hint

pub const commands: List<Command<Shortcut>> = [
  Command { id: :twist, label: "Twist", keys: "t" },
  Command { id: :rotate, label: "Rotate", keys: "r" },
  Command { id: :undo, label: "Undo", keys: "u" },
  Command { id: :hint, label: "Hint", keys: "h" },
]

var listener = shortcuts.Listener()

pub fn press(event: KeyEvent) {
  // Moves are counted, so a key that's held down makes only one.
  if event.repeat { return }
  match @listener.press(event, commands) else return {
    :twist => game.make(:twist)
    :rotate => game.make(:rotate)
    :undo => game.undo()
    :hint => hint.toggle()
  }
}
