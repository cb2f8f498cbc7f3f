// The keyboard's shortcuts.
import widgets/shortcuts { Command, Listener }
import ./hinting
import ./lesson
import ./moves
import ./overlay
import ./paddle
import ./row { Place, row_size }

pub type Action = choose(Place) | cancel | sell_all | undo | hint | help

const ends: List<Command<Action>> = List.filled_by(row_size, place => {
  Command { id: Action.choose(place), label: "Doughnut {place + 1}", keys: "{place + 1}" }
})

pub const others: List<Command<Action>> = [
  Command { id: :cancel, label: "Put the paddle down", keys: "escape" },
  Command { id: :sell_all, label: "Sell every word showing", keys: "s" },
  Command { id: :undo, label: "Undo", keys: "u" },
  Command { id: :hint, label: "Hint", keys: "h" },
  Command { id: :help, label: "How to play", keys: "?" },
]

var listener = Listener()

// A number that's held down would otherwise flip its doughnut until something burnt.
pub fn hear(event: KeyEvent) {
  is_covered = overlay.shown is not none or lesson.watch_master.running
  if event.repeat or lesson.is_on or is_covered { return }
  pressed = @listener.press(event, ends + others) else return
  match pressed {
    :choose(place) => paddle.choose(place)
    :cancel => paddle.put_down()
    :sell_all => moves.sell_all()
    :undo => moves.undo()
    :hint => hinting.ask()
    :help => overlay.show(:help)
  }
}
