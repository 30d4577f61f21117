// The keys, which are enough to play the whole game.
import widgets/shortcuts { Command }

import ./game
import ./play/cutters

pub type Shortcut =
  | slide(x: Int, y: Int)
  | turn(degrees: Int)
  | press
  | press_all
  | put_back
  | go_back
  | next_card
  | hint

pub const commands: List<Command<Shortcut>> = [
  Command { id: :slide(-1, 0), label: "Slide left", keys: "left" },
  Command { id: :slide(1, 0), label: "Slide right", keys: "right" },
  Command { id: :slide(0, -1), label: "Slide up", keys: "up" },
  Command { id: :slide(0, 1), label: "Slide down", keys: "down" },
  Command { id: :turn(-2), label: "Turn left", keys: "q" },
  Command { id: :turn(2), label: "Turn right", keys: "e" },
  Command { id: :press, label: "Press", keys: "p" },
  Command { id: :press_all, label: "Press all", keys: "a" },
  Command { id: :put_back, label: "Put back", keys: "u" },
  Command { id: :go_back, label: "Back to best try", keys: "b" },
  Command { id: :next_card, label: "Next card", keys: "n" },
  Command { id: :hint, label: "Hint", keys: "h" },
]

// How many times as far a cutter goes while Shift is held.
const stride = 8

var listener = shortcuts.Listener()

pub fn key_down(event: KeyEvent) {
  shortcut = @listener.press(KeyEvent { ..event, shift: false }, commands) else return
  steps = if event.shift { stride } else { 1 }
  match shortcut {
    :slide(x, y) => cutters.move_by(x * steps, y * steps)
    :turn(degrees) => cutters.turn_by(degrees * steps)

    // A key that's held down mustn't press the next cutter, or use up both hints.
    _ if event.repeat => {}
    :press => game.press()
    :press_all => game.press_all()
    :put_back => game.put_back()
    :go_back => game.go_back()
    :next_card => cutters.choose_next_card()
    :hint => game.take_hint()
  }
}
