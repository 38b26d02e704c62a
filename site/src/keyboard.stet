// The keys that play the game.
import widgets/shortcuts { Command }
import ./game
import ./grid { Heading }

pub type Key = go(Heading) | earlier | later | undo | cut | start_over | hint

pub const commands: List<Command<Key>> = [
  Command { id: Key.go(:north), label: "Step up", keys: "up" },
  Command { id: Key.go(:south), label: "Step down", keys: "down" },
  Command { id: Key.go(:west), label: "Step left", keys: "left" },
  Command { id: Key.go(:east), label: "Step right", keys: "right" },
  Command { id: Key.earlier, label: "Look one step earlier", keys: "," },
  Command { id: Key.later, label: "Look one step later", keys: "." },
  Command { id: Key.undo, label: "Undo", keys: "z" },
  Command { id: Key.cut, label: "Cut here", keys: "x" },
  Command { id: Key.start_over, label: "Start over", keys: "r" },
  Command { id: Key.hint, label: "Hint", keys: "h" },
]

var listener = shortcuts.Listener()

pub fn press(event: KeyEvent) {
  if game.is_building or not game.is_on_show { return }

  key = @listener.press(event, commands) else return
  game.replay.stop()
  match key {
    :go(heading) => game.move(heading)
    :earlier => game.scrub(game.play.shown - 1)
    :later => game.scrub(game.play.shown + 1)
    :undo => game.undo()
    :cut => game.cut(game.play.shown)
    :start_over => game.cut(0)
    :hint => game.give_hint()
  }
}
