// What's kept in the browser between visits: each notebook's marks and record, and where the
// player left off.
import json { Json }
import ./checks { Checks }
import ./letters { decode, encode, has_every_cord }
import ./record { Record }
import ./setter { Edition, Shift, last_number, set_puzzle }
import ./sheet { Sheet }
import ./wiring { Cord }

part earlier_games, merging

pub type Progress {
  // The notebook that was last open in each shift, with the latest at the end.
  recent: List<Edition> = [],
  sheets: Map<Text, Text> = Map(),
  // A sheet that has no record was saved before there was a logbook.
  records: Map<Text, Record> = Map(),
  // The notebooks that have been given up, and not played since.
  given_up: Set<Text> = Set(),
}
  // Only `keep` and `give_up` can change any notebook's marks.
  claim every pub method except [keep, give_up] { identical(@sheets, old @sheets) }
  // Only a move or a hint brings back a notebook that's been given up, so opening it can't.
  claim every pub method except [keep, count_hint, give_up] { identical(@given_up, old @given_up) }
  // Only a move or a hint can change a record.
  claim every pub method except [keep, count_hint] {
    every edition: Edition { has_same_record(old self, self, edition) }
  }
  // Once a notebook is solved, its record never changes.
  claim every pub method {
    every edition: Edition {
      if (old self).record(edition) returns before {
        not before.is_solved or has_same_record(old self, self, edition)
      }
    }
  }
  // A notebook that has had a hint, or may have, never comes to be unaided.
  claim every pub method {
    every edition: Edition {
      if (old self).record(edition) returns before {
        if @record(edition) returns after { before.hints == 0 or after.hints != 0 }
      }
    }
  }

// A record may take the setter to work out, and that it always finishes is only tested.
pub spec fn has_same_record(one: Progress, other: Progress, edition: Edition) -> Bool {
  if one.record(edition) returns first {
    if other.record(edition) returns second { first == second }
  }
}

pub Progress is Json

pub fn Progress.new() -> Progress { Progress {} }

pub fn Progress.last_open(self) -> Edition {
  @recent.last() else Edition { shift: :day, number: 1 }
}

pub fn Progress.last_open_in(self, shift: Shift) -> Edition {
  @recent.first_where(edition => edition.shift == shift) else Edition { shift, number: 1 }
}

pub fn Progress.note_open(edit self, edition: Edition) {
  @recent.retain(other => other.shift != edition.shift)
  @recent.push(edition)
}

pub fn Progress.sheet(self, edition: Edition) -> Sheet {
  decode(@sheets.get(key_for(edition)) else return Sheet.blank())
}

pub fn Progress.record(self, edition: Edition) -> Record {
  // Marks from before the logbook are never unaided, and are solved just if they're the answer.
  claim if not @records.has(key_for(edition)) {
    has_marks = @sheet(edition) != Sheet.blank()
    result.hints == (if has_marks { none } else { some(0) })
      and result.is_solved == (has_marks and is_answer(edition, @sheet(edition)))
  }

  if @records.get(key_for(edition)) is some(record) { return record }
  sheet = @sheet(edition)
  if sheet == Sheet.blank() { return Record { hints: 0 } }
  Record { hints: none, is_solved: is_answer(edition, sheet) }
}

pub fn Progress.keep(edit self, edition: Edition, sheet: Sheet) {
  claim every cord: Cord { @sheet(edition).sign_at(cord) == sheet.sign_at(cord) }
  claim @record(edition).hints == (old @record(edition)).hints
  claim @record(edition).is_solved
    == ((old @record(edition)).is_solved or is_answer(edition, sheet))

  // A mark brings this notebook back if it was given up, and no other.
  claim every it: Edition {
    is_played = it == edition and sheet != Sheet.blank()
    @is_given_up(it) == (old @is_given_up(it) and not is_played)
  }

  // Playing one notebook never costs the player their work on another.
  claim every other: Edition { other == edition or @sheet(other) == old @sheet(other) }
  claim every other: Edition { other == edition or has_same_record(old self, self, other) }

  var record = @record(edition)
  record.is_solved = record.is_solved or is_answer(edition, sheet)
  @note_open(edition)
  @sheets[key_for(edition)] = encode(sheet)
  @records[key_for(edition)] = record

  // A tab that hasn't heard may rub out marks that have gone already, which isn't playing again.
  if sheet != Sheet.blank() { @given_up.swap_remove(key_for(edition)) }
}

pub fn Progress.count_hint(edit self, edition: Edition) {
  spec before = old @record(edition)
  claim @record(edition).is_solved == before.is_solved
  claim match before.hints {
    some(count) if not before.is_solved => @record(edition).hints is some(now) and now == count + 1
    else => @record(edition) == before
  }

  claim every other: Edition { other == edition or has_same_record(old self, self, other) }
  claim every it: Edition { @is_given_up(it) == (old @is_given_up(it) and it != edition) }

  @records[key_for(edition)] = @record(edition).with_a_hint()
  @given_up.swap_remove(key_for(edition))
}

pub fn Progress.is_given_up(self, edition: Edition) -> Bool { @given_up.has(key_for(edition)) }

// The record stays, or a player could read the hints, give up, and then solve it "unaided".
pub fn Progress.give_up(edit self, edition: Edition) {
  claim if (old @record(edition)).is_solved {
    identical(self, old self)
  } else {
    @is_given_up(edition) and @sheet(edition) == Sheet.blank()
  }

  // Giving up one notebook never costs the player their work on another, or hides it.
  claim every other: Edition { other == edition or @sheet(other) == old @sheet(other) }
  claim every other: Edition {
    other == edition or @is_given_up(other) == old @is_given_up(other)
  }

  record = @record(edition)

  // Another tab may have solved it while the player was being asked.
  if record.is_solved { return }
  @records[key_for(edition)] = record
  _ = @sheets.swap_remove(key_for(edition))
  @given_up.add(key_for(edition))
}

// Setting a puzzle takes a millisecond or two, so that's only done for a full sheet.
fn is_answer(edition: Edition, sheet: Sheet) -> Bool {
  claim if set_puzzle(edition) returns puzzle { result == puzzle.is_solved_by(sheet) }

  sheet.is_full() and set_puzzle(edition).is_solved_by(sheet)
}

fn key_for(edition: Edition) -> Text { "{edition.shift.name}-{edition.number}" }
