// What the logbook says of one notebook: how many hints it has had, and whether it's solved.
import fields
import json { Json }

// `hints` is none if the notebook has marks from before hints were counted.
pub data Record { hints: Size?, is_solved: Bool = false }
pub Record is Json { is_solved as "solved" }
pub Record is fields.Fields

pub fn Record.is_unaided(self) -> Bool { @is_solved and @hints == 0 }

// A solved notebook keeps the count that it had then.
pub fn Record.with_a_hint(self) -> Record {
  if @is_solved { return self }
  Record { hints: @hints.map(count => count + 1) }
}

// Puts together what two tabs have each made of `base`, for merging.stet. The hints of both count,
// unless theirs is of a win, which has been saved and so never changes.
pub fn Record.merged(base: Record, ours: Record, theirs: Record) -> Record {
  claim if theirs.is_solved { result == theirs } else { result.is_solved == ours.is_solved }
  claim theirs.is_solved or match (theirs.hints, ours.hints, base.hints) {
    (some(their), some(our), some(shared)) => result.hints is some(count)
      and count >= max(their, our)
      and (shared > min(their, our) or count - shared == (their - shared) + (our - shared))
    else => result.hints is none
  }

  if theirs.is_solved { return theirs }
  hints: Size? = match (theirs.hints, ours.hints, base.hints) {
    (some(their), some(our), some(shared)) => Size(their + our - min(shared, min(their, our)))
    else => none
  }

  Record { hints, is_solved: ours.is_solved }
}
