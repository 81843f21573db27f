// What the game's keys do, and which of them go on while they're held. Only those that step along
// do. A second press of any other would undo its first, or give away more than was asked for.
import widgets/shortcuts { Command }
import ./game
import ./help
import ./hints
import ./sheet { Sign }

pub table Shortcut | repeats: Bool {
  next_call        | true
  previous_call    | true
  swap_pen         | false
  hint             | false
  undo             | true
  redo             | true
  help             | false
}

// "How to play" lists these.
pub const commands: List<Command<Shortcut>> = [
  Command { id: :next_call, label: "Trace the call below", keys: "j" },
  Command { id: :previous_call, label: "Trace the call above", keys: "k" },
  Command { id: :swap_pen, label: "Swap pens", keys: "p" },
  Command { id: :hint, label: "Ask for a hint", keys: "h" },
  Command { id: :undo, label: "Undo", keys: "mod+z" },
  Command { id: :redo, label: "Redo", keys: "mod+shift+z" },
  Command { id: :help, label: "How to play", keys: "?" },
]

var listener = shortcuts.Listener()

pub fn run_shortcut(event: KeyEvent) {
  shortcut = @listener.press(event, commands) else return
  if event.repeat and not shortcut.repeats { return }
  match shortcut {
    :next_call => game.select(min(game.selected + 1, game.traces.size - 1))
    :previous_call => game.select(max(game.selected - 1, 0))
    :swap_pen => game.choose_pen(game.pen.opposite())
    :hint => hints.ask()
    :undo => game.undo()
    :redo => game.redo()
    :help => help.open()
  }
}

pub type CellKey = write(Sign) | step(down: Int, right: Int)

table cell_key(key: Str) -> CellKey? {
  "t" or "T"   => some(:write(:tick))
  "x" or "X"   => some(:write(:cross))
  "ArrowUp"    => some(:step(-1, 0))
  "ArrowDown"  => some(:step(1, 0))
  "ArrowLeft"  => some(:step(0, -1))
  "ArrowRight" => some(:step(0, 1))
  else         => none
}

// Says what a grid's cell should do for a key, if anything, and keeps that key from the browser.
pub fn press_in_cell(event: KeyEvent) -> CellKey? {
  ignore_held_enter(event)
  if event.ctrl or event.meta or event.alt { return none }
  pressed = try cell_key(event.key)
  event.prevent_default()
  if event.repeat and pressed is :write(_) { none } else { pressed }
}

// A browser presses a button again at each repeat of a held Enter. This stops that, on the cells,
// the buttons that ask for or follow a hint, and the bell's switch.
pub fn ignore_held_enter(event: KeyEvent) {
  if event.repeat and event.key == "Enter" { event.prevent_default() }
}
