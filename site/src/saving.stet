// Keeps the player's work in the browser.
import storage
import ./game
import ./progress { Progress }

live slot = storage.slot("progress", Progress(), on.outside_change: game.take_other_tabs_marks())
pub live progress = @slot.value

// A browser has no lock on its storage, so this is only for what the player has just done. A tab
// that saved by itself could write over a move that's being made in another.
pub fn change(make_change: pure fn(edit Progress)) { @slot.change(make_change) }
