// The keyboard's shortcuts.
import widgets/shortcuts { Command }
import ./helm
import ./help
import ./moves
import ./study

pub type Move =
  | row(Int)
  | sight(Int)
  | ping
  | hook
  | step_echo(Int)
  | study_gold
  | discount
  | mark
  | help

pub const commands: List<Command<Move>> = [
  Command { id: :row(-1), label: "Row west", keys: "left" },
  Command { id: :row(1), label: "Row east", keys: "right" },
  Command { id: :sight(-50), label: "Raise the sight", keys: "up" },
  Command { id: :sight(50), label: "Lower the sight", keys: "down" },
  Command { id: :ping, label: "Ping", keys: "p" },
  Command { id: :hook, label: "Lower the hook", keys: "h" },
  Command { id: :step_echo(-1), label: "Pick an earlier echo", keys: "," },
  Command { id: :step_echo(1), label: "Pick a later echo", keys: "." },
  Command { id: :study_gold, label: "Pick gold at the sight", keys: "g" },
  Command { id: :discount, label: "Discount or restore it", keys: "d" },
  Command { id: :mark, label: "Mark a vane, or remove it", keys: "m" },
  Command { id: :help, label: "Show this help", keys: "?" },
]

var listener = shortcuts.Listener()

// A key that undoes its own work counts once, however long it's held.
pub fn press(event: KeyEvent) {
  move = @listener.press(event, commands) else return
  match move {
    :row(meters) => helm.row_to(helm.position + meters)
    :sight(drop) => helm.move_sight(helm.sight_depth + drop)
    :ping => moves.ping()
    :hook => moves.lower_hook()
    :step_echo(step) => study.step_echo(step)
    :study_gold => study.pick_gold_at_sight()
    :discount => if not event.repeat { moves.toggle_discount() }
    :mark => if not event.repeat { moves.toggle_mark() }
    :help => help.open()
  }
}

// A slider that has the focus keeps the arrow keys for itself.
pub fn keep_arrows(event: KeyEvent) {
  if event.key.starts_with("Arrow") { event.stop_propagation() }
}
