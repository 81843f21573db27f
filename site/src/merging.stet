// Puts the work that a tab couldn't save together with what other tabs have saved since.
part of progress

// A tab found `before` in the browser, and made `unsaved` of it, but couldn't save that. Other tabs
// have since saved `self`. The result has the work of all of them.
pub fn Progress.with_unsaved(self, before: Progress, unsaved: Progress) -> Progress {
  // What this tab didn't change is just as the others saved it.
  claim every edition: Edition {
    key = key_for(edition)
    if before.is_alike_at(key, unsaved) { result.is_alike_at(key, self) }
  }

  var merged = copy self
  for number in 1..=last_number {
    for shift in Shift.all {
      edition = Edition { shift, number }
      if not before.is_alike_at(key_for(edition), unsaved) {
        merged.restore(edition, before, unsaved)
      }
    }
  }

  for edition in unsaved.recent {
    if not before.recent.has(edition) { merged.note_open(edition) }
  }

  merged
}

// Whether this save has a win that `held` has. An earlier game's record is slow to work out, so
// that's only done if the two differ.
pub fn Progress.has_win_of(self, held: Progress, edition: Edition) -> Bool {
  claim if held.record(edition) returns won {
    if @record(edition) returns saved { not won.is_solved or result == saved.is_solved }
  }

  @is_alike_at(key_for(edition), held) or @record(edition).is_solved
}

fn Progress.is_alike_at(self, key: Str, other: Progress) -> Bool {
  @sheets.get(key) == other.sheets.get(key)
    and @records.get(key) == other.records.get(key)
    and @given_up.has(key) == other.given_up.has(key)
}

// The unsaved changes came first, so what other tabs have done to the notebook goes on top.
fn Progress.restore(edit self, edition: Edition, before: Progress, unsaved: Progress) {
  spec held = unsaved.record(edition)
  spec found = old @record(edition)
  spec is_left_as_saved = found.is_solved and not before.record(edition).is_solved
  claim if is_left_as_saved { identical(self, old self) }
  claim every key: Text { key == key_for(edition) or @is_alike_at(key, old self) }

  // A saved record of a win never changes, no win is lost, and nor is any hint before one's saved.
  claim if found.is_solved { @record(edition) == found }
  claim if held.is_solved { @record(edition).is_solved }
  claim if @record(edition).hints == 0 { found.hints == 0 and (found.is_solved or held.hints == 0) }

  // Unless another tab gave it up, each cell that one changed is as it was saved, and each of the
  // rest is as this tab left it, unless a new tick unplugs it.
  claim if not is_left_as_saved and not (old self).is_given_up(edition) {
    (first, theirs, mine) =
      (before.sheet(edition), (old self).sheet(edition), unsaved.sheet(edition))
    every cord: Cord {
      is_unplugged = mine.is_ticked(cord) and any other: Cord {
        theirs.is_ticked(other) and not first.is_ticked(other) and other.clashes_with(cord)
      }

      @sheet(edition).sign_at(cord)
        == if theirs.sign_at(cord) != first.sign_at(cord) {
          theirs.sign_at(cord)
        } else if is_unplugged {
          none
        } else {
          mine.sign_at(cord)
        }
    }
  }

  (start, mine, theirs) = (before.record(edition), unsaved.record(edition), @record(edition))
  if theirs.is_solved and not start.is_solved { return }

  var record = theirs.joined(mine, start), sheet = unsaved.sheet(edition)
  has_their_hint = theirs.hints != start.hints
  they_gave_up = @is_given_up(edition) and (has_their_hint or not before.is_given_up(edition))
  if not they_gave_up {
    sheet.repeat_move(before.sheet(edition), @sheet(edition))
  } else if not record.is_solved {
    sheet = Sheet.blank()
  }

  record.is_solved = record.is_solved or is_answer(edition, sheet)
  is_given_up = not record.is_solved
    and sheet == Sheet.blank()
    and (they_gave_up or (unsaved.is_given_up(edition) and not has_their_hint))

  key = key_for(edition)
  @records[key] = record
  if is_given_up {
    _ = @sheets.swap_remove(key)
    @given_up.add(key)
  } else {
    @sheets[key] = encode(sheet)
    @given_up.swap_remove(key)
  }

  prove every cord: Cord { @sheet(edition).sign_at(cord) == sheet.sign_at(cord) }
}
