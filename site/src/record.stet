// What the logbook says of one notebook: how many hints it has had, and whether it's solved.
import json { Json }

// `hints` is none if the notebook has marks from before hints were counted.
pub data Record { hints: Size?, is_solved: Bool = false }
pub Record is Json { is_solved as "solved" }

pub fn Record.is_unaided(self) -> Bool { @is_solved and @hints == 0 }

// A solved notebook keeps the count that it had then.
pub fn Record.with_a_hint(self) -> Record {
  if @is_solved { return self }
  Record { hints: @hints.map(count => count + 1) }
}
