// What's kept in the browser between visits: each notebook's marks and record, and where the
// player left off.
import json { Json }
import ./checks { Checks }
import ./letters { decode, encode, has_every_cord }
import ./record { Record }
import ./setter { Edition, Shift, last_number, set_puzzle }
import ./sheet { Sheet }
import ./wiring { Cord }

pub type Progress {
  // The notebook that was last open in each shift, with the latest at the end.
  recent: List<Edition> = [],
  sheets: Map<Text, Text> = Map(),
  // A sheet that has no record was saved before there was a logbook.
  records: Map<Text, Record> = Map(),
  // The notebooks that have been given up, and not played since.
  given_up: Set<Text> = Set(),
}
  // Only `keep` and `give_up` can change any notebook's marks.
  claim every pub method except [keep, give_up] { identical(@sheets, old @sheets) }
  // Only a move or a hint brings back a notebook that's been given up, so opening it can't.
  claim every pub method except [keep, count_hint, give_up] { identical(@given_up, old @given_up) }
  // Only a move or a hint can change a record.
  claim every pub method except [keep, count_hint] {
    every edition: Edition { has_same_record(old self, self, edition) }
  }
  // Once a notebook is solved, its record never changes.
  claim every pub method {
    every edition: Edition {
      if (old self).record(edition) returns before {
        not before.is_solved or has_same_record(old self, self, edition)
      }
    }
  }
  // A notebook that has had a hint, or may have, never comes to be unaided.
  claim every pub method {
    every edition: Edition {
      if (old self).record(edition) returns before {
        if @record(edition) returns after { before.hints == 0 or after.hints != 0 }
      }
    }
  }

// A record may take the setter to work out, and that it always finishes is only tested.
pub spec fn has_same_record(one: Progress, other: Progress, edition: Edition) -> Bool {
  if one.record(edition) returns first {
    if other.record(edition) returns second { first == second }
  }
}

pub Progress is Json

pub fn Progress.new() -> Progress { Progress {} }

pub fn Progress.last_open(self) -> Edition {
  @recent.last() else Edition { shift: :day, number: 1 }
}

pub fn Progress.last_open_in(self, shift: Shift) -> Edition {
  @recent.first_where(edition => edition.shift == shift) else Edition { shift, number: 1 }
}

pub fn Progress.note_open(edit self, edition: Edition) {
  @recent.retain(other => other.shift != edition.shift)
  @recent.push(edition)
}

pub fn Progress.sheet(self, edition: Edition) -> Sheet {
  decode(@sheets.get(key_for(edition)) else return Sheet.blank())
}

pub fn Progress.record(self, edition: Edition) -> Record {
  // Marks from before the logbook are never unaided, and are solved just if they're the answer.
  claim if not @records.has(key_for(edition)) {
    has_marks = @sheet(edition) != Sheet.blank()
    result.hints == (if has_marks { none } else { some(0) })
      and result.is_solved == (has_marks and is_answer(edition, @sheet(edition)))
  }

  if @records.get(key_for(edition)) is some(record) { return record }
  sheet = @sheet(edition)
  if sheet == Sheet.blank() { return Record { hints: 0 } }
  Record { hints: none, is_solved: is_answer(edition, sheet) }
}

pub fn Progress.keep(edit self, edition: Edition, sheet: Sheet) {
  claim every cord: Cord { @sheet(edition).sign_at(cord) == sheet.sign_at(cord) }
  claim @record(edition).hints == (old @record(edition)).hints
  claim @record(edition).is_solved
    == ((old @record(edition)).is_solved or is_answer(edition, sheet))

  // A mark brings this notebook back if it was given up, and no other.
  claim every it: Edition {
    is_played = it == edition and sheet != Sheet.blank()
    @is_given_up(it) == (old @is_given_up(it) and not is_played)
  }

  // Playing one notebook never costs the player their work on another.
  claim every other: Edition { other == edition or @sheet(other) == old @sheet(other) }
  claim every other: Edition { other == edition or has_same_record(old self, self, other) }

  var record = @record(edition)
  record.is_solved = record.is_solved or is_answer(edition, sheet)
  @note_open(edition)
  @sheets[key_for(edition)] = encode(sheet)
  @records[key_for(edition)] = record

  // A tab that hasn't heard may rub out marks that have gone already, which isn't playing again.
  if sheet != Sheet.blank() { @given_up.swap_remove(key_for(edition)) }
}

pub fn Progress.count_hint(edit self, edition: Edition) {
  spec before = old @record(edition)
  claim @record(edition).is_solved == before.is_solved
  claim match before.hints {
    some(count) if not before.is_solved => @record(edition).hints is some(now) and now == count + 1
    else => @record(edition) == before
  }

  claim every other: Edition { other == edition or has_same_record(old self, self, other) }
  claim every it: Edition { @is_given_up(it) == (old @is_given_up(it) and it != edition) }

  @records[key_for(edition)] = @record(edition).with_a_hint()
  @given_up.swap_remove(key_for(edition))
}

pub fn Progress.is_given_up(self, edition: Edition) -> Bool { @given_up.has(key_for(edition)) }

// The record stays, or a player could read the hints, give up, and then solve it "unaided".
pub fn Progress.give_up(edit self, edition: Edition) {
  claim if (old @record(edition)).is_solved {
    identical(self, old self)
  } else {
    @is_given_up(edition) and @sheet(edition) == Sheet.blank()
  }

  // Giving up one notebook never costs the player their work on another, or hides it.
  claim every other: Edition { other == edition or @sheet(other) == old @sheet(other) }
  claim every other: Edition {
    other == edition or @is_given_up(other) == old @is_given_up(other)
  }

  record = @record(edition)

  // Another tab may have solved it while the player was being asked.
  if record.is_solved { return }
  @records[key_for(edition)] = record
  _ = @sheets.swap_remove(key_for(edition))
  @given_up.add(key_for(edition))
}

// A tab found `before` in the browser, and made `unsaved` of it, but couldn't save that. Other tabs
// have since saved `self`. The result has the work of all of them.
pub fn Progress.with_unsaved(self, before: Progress, unsaved: Progress) -> Progress {
  // What this tab didn't change is just as the others saved it.
  claim every edition: Edition {
    key = key_for(edition)
    if before.is_alike_at(key, unsaved) { result.is_alike_at(key, self) }
  }

  var merged = copy self
  for number in 1..=last_number {
    for shift in Shift.all {
      edition = Edition { shift, number }
      if not before.is_alike_at(key_for(edition), unsaved) {
        merged.restore(edition, before, unsaved)
      }
    }
  }

  for edition in unsaved.recent {
    if not before.recent.has(edition) { merged.note_open(edition) }
  }

  merged
}

// Whether this save has a win that `held` has. An earlier game's record is slow to work out, so
// that's only done if the two differ.
pub fn Progress.has_win_of(self, held: Progress, edition: Edition) -> Bool {
  claim if held.record(edition) returns won {
    if @record(edition) returns saved { not won.is_solved or result == saved.is_solved }
  }

  @is_alike_at(key_for(edition), held) or @record(edition).is_solved
}

fn Progress.is_alike_at(self, key: Str, other: Progress) -> Bool {
  @sheets.get(key) == other.sheets.get(key)
    and @records.get(key) == other.records.get(key)
    and @given_up.has(key) == other.given_up.has(key)
}

// The unsaved changes came first, so what other tabs have done to the notebook goes on top.
fn Progress.restore(edit self, edition: Edition, before: Progress, unsaved: Progress) {
  spec held = unsaved.record(edition)
  spec found = old @record(edition)
  spec is_left_as_saved = found.is_solved and not before.record(edition).is_solved
  claim if is_left_as_saved { identical(self, old self) }
  claim every key: Text { key == key_for(edition) or @is_alike_at(key, old self) }

  // A saved record of a win never changes, no win is lost, and nor is any hint before one's saved.
  claim if found.is_solved { @record(edition) == found }
  claim if held.is_solved { @record(edition).is_solved }
  claim if @record(edition).hints == 0 { found.hints == 0 and (found.is_solved or held.hints == 0) }

  // Unless another tab gave it up, each cell that one changed is as it was saved, and each of the
  // rest is as this tab left it, unless a new tick unplugs it.
  claim if not is_left_as_saved and not (old self).is_given_up(edition) {
    (first, theirs, mine) =
      (before.sheet(edition), (old self).sheet(edition), unsaved.sheet(edition))
    every cord: Cord {
      is_unplugged = mine.is_ticked(cord) and any other: Cord {
        theirs.is_ticked(other) and not first.is_ticked(other) and other.clashes_with(cord)
      }

      @sheet(edition).sign_at(cord)
        == if theirs.sign_at(cord) != first.sign_at(cord) {
          theirs.sign_at(cord)
        } else if is_unplugged {
          none
        } else {
          mine.sign_at(cord)
        }
    }
  }

  (start, mine, theirs) = (before.record(edition), unsaved.record(edition), @record(edition))
  if theirs.is_solved and not start.is_solved { return }

  var record = theirs.joined(mine, start), sheet = unsaved.sheet(edition)
  has_their_hint = theirs.hints != start.hints
  they_gave_up = @is_given_up(edition) and (has_their_hint or not before.is_given_up(edition))
  if not they_gave_up {
    sheet.repeat_move(before.sheet(edition), @sheet(edition))
  } else if not record.is_solved {
    sheet = Sheet.blank()
  }

  record.is_solved = record.is_solved or is_answer(edition, sheet)
  is_given_up = not record.is_solved
    and sheet == Sheet.blank()
    and (they_gave_up or (unsaved.is_given_up(edition) and not has_their_hint))

  key = key_for(edition)
  @records[key] = record
  if is_given_up {
    _ = @sheets.swap_remove(key)
    @given_up.add(key)
  } else {
    @sheets[key] = encode(sheet)
    @given_up.swap_remove(key)
  }

  prove every cord: Cord { @sheet(edition).sign_at(cord) == sheet.sign_at(cord) }
}

// The record of a full sheet from before the logbook is slow to work out, since that takes its
// puzzle. So whatever goes through a whole shift waits for `with_checks` to fill it in.
pub fn Progress.awaits_check(self, edition: Edition) -> Bool { @awaits_check_at(key_for(edition)) }

pub fn Progress.is_any_awaiting_check(self) -> Bool {
  @sheets.any((key, _) => @awaits_check_at(key))
}

fn Progress.awaits_check_at(self, key: Str) -> Bool {
  if @records.has(key) { return false }
  has_every_cord(@sheets.get(key) else return false)
}

pub fn Progress.awaiting_check(self, at_most: Size) -> List<Edition> {
  var found = List<Edition>()
  for number in 1..=last_number {
    for shift in Shift.all {
      if found.size == at_most { return found }
      edition = Edition { shift, number }
      if @awaits_check(edition) { found.push(edition) }
    }
  }

  found
}

fn Progress.verdict_at(self, key: Str, checks: Checks) -> Bool? {
  if not @awaits_check_at(key) { return none }
  checks.verdict(key, try @sheets.get(key))
}

pub fn Progress.check(self, edition: Edition, edit checks: Checks) {
  claim if @awaits_check(edition) {
    @verdict_at(key_for(edition), checks) == @record(edition).is_solved
  }

  claim every other: Edition {
    key = key_for(other)
    other == edition or @verdict_at(key, checks) == @verdict_at(key, old checks)
  }

  letters = @sheets.get(key_for(edition)) else return
  checks.note(key_for(edition), letters, @record(edition).is_solved)
}

// The result is for listing, and is never saved.
pub fn Progress.with_checks(self, checks: Checks) -> Progress {
  claim identical(result, Progress { ..self, records: result.records })
  claim every edition: Edition {
    if @verdict_at(key_for(edition), checks) is some(is_solved) {
      not result.awaits_check(edition)
        and result.record(edition) == Record { hints: none, is_solved }
    } else {
      has_same_record(self, result, edition)
    }
  }

  var records = copy @records
  for key, _ in @sheets {
    invariant every it: Text {
      records.get(it) == match @verdict_at(it, checks) {
        some(is_solved) if not _rest.has(it) => some(Record { hints: none, is_solved })
        else => @records.get(it)
      }
    }

    is_solved = @verdict_at(key, checks) else continue
    records[key] = Record { hints: none, is_solved }
  }

  Progress { ..self, records }
}

// Setting a puzzle takes a millisecond or two, so that's only done for a full sheet.
fn is_answer(edition: Edition, sheet: Sheet) -> Bool {
  claim if set_puzzle(edition) returns puzzle { result == puzzle.is_solved_by(sheet) }

  sheet.is_full() and set_puzzle(edition).is_solved_by(sheet)
}

fn key_for(edition: Edition) -> Text { "{edition.shift.name}-{edition.number}" }
