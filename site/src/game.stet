// The game that's being played, and everything that the player can do to it.
import ./setter { Edition, set_puzzle }

pub var edition = Edition { shift: :day, number: 1 }
pub live puzzle = set_puzzle(@edition)

// The place in the notebook of the call that's being traced.
pub var selected: Size = 0

pub fn select(index: Size) { @selected = index }
