// Which full sheets from before the logbook have been found to be the answer, and which not. Any
// tab may write this by itself, so it's kept apart from the player's work: if two tabs write it at
// once, all that's lost is a check, which is done again.
import crc { crc32 }
import json { Json }

// Each has the checksums of the sheets that were checked, since an older version may change one.
pub type Checks { right: Map<Text, u32> = Map(), wrong: Map<Text, u32> = Map() }
pub Checks is Json

pub fn Checks.new() -> Checks { Checks {} }

// Whether a sheet is the answer, if it's been checked. It's given as a `Progress` saves it.
pub fn Checks.verdict(self, key: Str, letters: Str) -> Bool? {
  sum = crc32(0, letters)
  if @right.get(key) == sum { true } else if @wrong.get(key) == sum { false } else { none }
}

pub fn Checks.note(edit self, key: Str, letters: Str, is_answer: Bool) {
  claim @verdict(key, letters) == is_answer
  claim every other: Text, any_letters: Text {
    other == key or @verdict(other, any_letters) == old @verdict(other, any_letters)
  }

  if is_answer {
    @right[key] = crc32(0, letters)
  } else {
    _ = @right.swap_remove(key)
    @wrong[key] = crc32(0, letters)
  }
}
