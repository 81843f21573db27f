// A sheet is saved as one letter for each cell, so that thousands fit in a browser's storage.
import ./sheet { Mark, Sheet, Sign }
import ./wiring { Cord, all_cords, cord_total }

table letter_for(sign: Sign?) -> u8 {
  some(:tick)  => 'o'
  some(:cross) => 'x'
  none         => '.'
}

spec fn stands_for(letters: [u8], sheet: Sheet) -> Bool {
  letters == all_cords().map(cord => letter_for(sheet.sign_at(cord)))
}

pub fn encode(sheet: Sheet) -> Text {
  claim stands_for(result, sheet)

  var letters = ""
  for cord in all_cords() { letters.push(letter_for(sheet.sign_at(cord))) }
  letters
}

pub fn decode(letters: Str) -> Sheet {
  claim every kept: Sheet {
    if stands_for(letters, kept) {
      every cord: Cord { result.sign_at(cord) == kept.sign_at(cord) }
    }
  }

  var sheet = Sheet.blank()
  for position, cord in all_cords() {
    invariant every kept: Sheet {
      if stands_for(letters, kept) {
        every cell: Cord {
          sheet.sign_at(cell)
            == if all_cords()[..position].has(cell) { kept.sign_at(cell) } else { none }
        }
      }
    }

    match letters.bytes.get(position) {
      some('o') => sheet.write(Mark { cord, sign: :tick })
      some('x') => sheet.write(Mark { cord, sign: :cross })
      else => {}
    }
  }

  sheet
}

// Whether there are enough ticks for the answer, which is quicker to tell than by decoding them.
pub fn has_every_cord(letters: Str) -> Bool {
  letters.bytes.count(it => it == letter_for(:tick)) >= cord_total
}
