// What the logbook says of one notebook: how many hints it has had, and whether it's solved.
import json { Json }

// `hints` is none if the notebook has marks from before hints were counted.
pub data Record { hints: Size?, is_solved: Bool = false }
pub Record is Json { is_solved as "solved" }

pub fn Record.is_unaided(self) -> Bool { @is_solved and @hints == 0 }

// A solved notebook keeps the count that it had then.
pub fn Record.with_a_hint(self) -> Record {
  if @is_solved { return self }
  Record { hints: @hints.map(count => count + 1) }
}

// Puts together what two tabs have each made of the record `before`. The hints of both count.
pub fn Record.joined(self, other: Record, before: Record) -> Record {
  claim if @is_solved { result == self } else { result.is_solved == other.is_solved }
  claim @is_solved or match (@hints, other.hints, before.hints) {
    (some(one), some(two), some(shared)) => result.hints is some(count)
      and count >= max(one, two)
      and (shared > min(one, two) or count - shared == (one - shared) + (two - shared))
    else => result.hints is none
  }

  if @is_solved { return self }
  hints: Size? = match (@hints, other.hints, before.hints) {
    (some(one), some(two), some(shared)) => Size(one + two - min(shared, min(one, two)))
    else => none
  }

  Record { hints, is_solved: other.is_solved }
}
