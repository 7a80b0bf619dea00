// The keyboard's shortcuts.
import widgets/shortcuts { Command }
import ./game
import ./hint
import ./looking_back

pub type Shortcut = twist | rotate | undo | hint | look_back | back | forward | back_to_game

const game_commands: List<Command<Shortcut>> = [
  Command { id: :twist, label: "Twist", keys: "t" },
  Command { id: :rotate, label: "Rotate", keys: "r" },
  Command { id: :undo, label: "Undo", keys: "u" },
  Command { id: :hint, label: "Hint", keys: "h" },
  Command { id: :look_back, label: "Look back", keys: "l" },
]

// The browser keeps these keys at other times, and scrolls with the arrows.
const look_back_commands: List<Command<Shortcut>> = [
  Command { id: :back, label: "Back", keys: "left" },
  Command { id: :forward, label: "Forward", keys: "right" },
  Command { id: :back_to_game, label: "Back to the game", keys: "escape" },
]

pub live commands = if looking_back.is_open {
  game_commands + look_back_commands
} else {
  game_commands
}

var listener = shortcuts.Listener()

pub fn press(event: KeyEvent) {
  // Moves are counted, so a key that's held down makes only one.
  if event.repeat { return }
  match @listener.press(event, @commands) else return {
    :twist => game.make(:twist)
    :rotate => game.make(:rotate)
    :undo => game.undo()
    :hint => hint.toggle()
    :look_back => if looking_back.is_open { game.back_to_game() } else { game.open_look_back() }
    :back => looking_back.back()
    :forward => looking_back.forward()
    :back_to_game => game.back_to_game()
  }
}
