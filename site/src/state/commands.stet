// The keyboard's shortcuts.
import widgets/shortcuts { Command, Listener }
import ./game
import ./replay

pub type Shortcut = draw | adjust | erase | girder | move | undo | redo | replay | cancel

pub const all: List<Command<Shortcut>> = [
  Command { id: :draw, label: "Draw", keys: "d" },
  Command { id: :adjust, label: "Adjust", keys: "a" },
  Command { id: :erase, label: "Erase", keys: "e" },
  Command { id: :girder, label: "Girder, in your own room", keys: "g" },
  Command { id: :move, label: "Move, in your own room", keys: "m" },
  Command { id: :undo, label: "Undo", keys: "mod+z" },
  Command { id: :redo, label: "Redo", keys: "mod+shift+z" },
  Command { id: :replay, label: "Replay", keys: "r" },
  Command { id: :cancel, label: "Abandon a stroke", keys: "escape" },
]

var listener = Listener()

pub fn hear(event: KeyEvent) {
  shortcut = @listener.press(event, all) else return
  match shortcut {
    :draw => game.choose(:draw)
    :adjust => game.choose(:adjust)
    :erase => game.choose(:erase)
    :girder => game.choose(:girder)
    :move => game.choose(:move)
    :undo => game.undo()
    :redo => game.redo()
    :replay => replay.play()
    :cancel => game.cancel_gesture()
  }
}
