// What's kept in the browser between visits: each notebook's marks, and where the player left off.
import json { Json }
import ./setter { Edition, Shift }
import ./sheet { Mark, Sheet }
import ./wiring { all_cords }

pub type Progress {
  // The notebook that was last open in each shift, with the latest at the end.
  recent: List<Edition> = [],
  sheets: Map<Text, Text> = Map(),
}

pub Progress is Json

pub fn Progress.new() -> Progress { Progress {} }

pub fn Progress.last_open(self) -> Edition {
  @recent.last() else Edition { shift: :day, number: 1 }
}

pub fn Progress.last_open_in(self, shift: Shift) -> Edition {
  @recent.first_where(edition => edition.shift == shift) else Edition { shift, number: 1 }
}

pub fn Progress.note_open(edit self, edition: Edition) {
  @recent.retain(other => other.shift != edition.shift)
  @recent.push(edition)
}

pub fn Progress.sheet(self, edition: Edition) -> Sheet {
  decode(@sheets.get(key_for(edition)) else return Sheet.blank())
}

pub fn Progress.keep(edit self, edition: Edition, sheet: Sheet) {
  @note_open(edition)
  @sheets[key_for(edition)] = encode(sheet)
}

fn key_for(edition: Edition) -> Text { "{edition.shift.name}-{edition.number}" }

// A sheet takes one letter for each cell, so that thousands of them fit in a browser's storage.
fn encode(sheet: Sheet) -> Text {
  letters = all_cords().map(cord => match sheet.sign_at(cord) {
    some(:tick) => "o"
    some(:cross) => "x"
    none => "."
  })

  letters.join("")
}

fn decode(letters: Str) -> Sheet {
  var sheet = Sheet.blank()
  for position, cord in all_cords() {
    match letters.bytes.get(position) {
      some('o') => sheet.write(Mark { cord, sign: :tick })
      some('x') => sheet.write(Mark { cord, sign: :cross })
      else => {}
    }
  }

  sheet
}
