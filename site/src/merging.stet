// Puts the work that a tab couldn't save together with what other tabs have saved since. The three
// saves have the same names here, in record.stet and in saving.stet:
// - `base` is the save that this tab last found in the browser.
// - `ours` is `base` with this tab's unsaved work.
// - `theirs` is `base` with the work that other tabs have saved since. That came after ours, so it
//   goes on top.
part of progress

pub fn Progress.merged(base: Progress, ours: Progress, theirs: Progress) -> Progress {
  // What this tab didn't change is just as the others saved it.
  claim every edition: Edition {
    key = key_for(edition)
    if base.is_alike_at(key, ours) { result.is_alike_at(key, theirs) }
  }

  // This tries every notebook, since a key can't be turned back into its edition, and nothing
  // lists the ones that this tab has changed.
  var merged = copy theirs
  for number in 1..=last_number {
    for shift in Shift.all {
      edition = Edition { shift, number }
      if not base.is_alike_at(key_for(edition), ours) {
        merged.merge_notebook(edition, base.work_on(edition), ours.work_on(edition))
      }
    }
  }

  for edition in ours.recent {
    if not base.recent.has(edition) { merged.note_open(edition) }
  }

  merged
}

// Whether a win that `ours` has is in this save too. An earlier game's record is slow to work out,
// so that's only done if the two differ.
pub fn Progress.has_win_of(self, ours: Progress, edition: Edition) -> Bool {
  claim if ours.record(edition) returns won {
    if @record(edition) returns saved { not won.is_solved or result == saved.is_solved }
  }

  @is_alike_at(key_for(edition), ours) or @record(edition).is_solved
}

fn Progress.is_alike_at(self, key: Str, other: Progress) -> Bool {
  @sheets.get(key) == other.sheets.get(key)
    and @records.get(key) == other.records.get(key)
    and @given_up.has(key) == other.given_up.has(key)
}

// All that a save holds of one notebook.
data Work { sheet: Sheet, record: Record, is_given_up: Bool }

fn Progress.work_on(self, edition: Edition) -> Work {
  Work { sheet: @sheet(edition), record: @record(edition), is_given_up: @is_given_up(edition) }
}

// This save has their work on the notebook, and is left with the work of both.
fn Progress.merge_notebook(edit self, edition: Edition, base: Work, ours: Work) {
  spec theirs = old @work_on(edition)
  spec they_solved_it = theirs.record.is_solved and not base.record.is_solved
  claim if they_solved_it { identical(self, old self) }
  claim every key: Text { key == key_for(edition) or @is_alike_at(key, old self) }

  // A saved record of a win never changes, no win is lost, and nor is any hint before one's saved.
  claim if theirs.record.is_solved { @record(edition) == theirs.record }
  claim if ours.record.is_solved { @record(edition).is_solved }
  claim if @record(edition).hints == 0 {
    theirs.record.hints == 0 and (theirs.record.is_solved or ours.record.hints == 0)
  }

  // Unless they gave it up, each cell that they changed is as they saved it, and each of the rest
  // is as we left it, unless a new tick unplugs it.
  claim if not they_solved_it and not theirs.is_given_up {
    every cord: Cord {
      is_unplugged = ours.sheet.is_ticked(cord) and any other: Cord {
        theirs.sheet.is_ticked(other)
          and not base.sheet.is_ticked(other)
          and other.clashes_with(cord)
      }

      @sheet(edition).sign_at(cord)
        == if theirs.sheet.sign_at(cord) != base.sheet.sign_at(cord) {
          theirs.sheet.sign_at(cord)
        } else if is_unplugged {
          none
        } else {
          ours.sheet.sign_at(cord)
        }
    }
  }

  merged = merged_work(edition, base, ours, @work_on(edition)) else return
  key = key_for(edition)
  @records[key] = merged.record
  if merged.is_given_up {
    _ = @sheets.swap_remove(key)
    @given_up.add(key)
  } else {
    @sheets[key] = encode(merged.sheet)
    @given_up.swap_remove(key)
  }

  prove every cord: Cord { @sheet(edition).sign_at(cord) == merged.sheet.sign_at(cord) }
}

// Returns none if they've solved the notebook, which then stays just as they saved it.
fn merged_work(edition: Edition, base: Work, ours: Work, theirs: Work) -> Work? {
  if theirs.record.is_solved and not base.record.is_solved { return none }

  // If it was given up in `base` already, their save may only be repeating that. But a hint brings
  // a notebook back, so if they've had one, they must have given it up again.
  they_had_a_hint = theirs.record.hints != base.record.hints
  they_gave_up = theirs.is_given_up and (not base.is_given_up or they_had_a_hint)

  // Their giving up rubs out our marks, unless we had solved it by then.
  var record = Record.merged(base.record, ours.record, theirs.record), sheet = copy ours.sheet
  if not they_gave_up {
    sheet.repeat_move(base.sheet, theirs.sheet)
  } else if not record.is_solved {
    sheet = Sheet.blank()
  }

  // The marks of both may add up to the answer.
  record.is_solved = record.is_solved or is_answer(edition, sheet)

  // Their giving up is the last word. Ours came first, so their hint or mark has ended it. A solved
  // notebook is never given up.
  was_given_up = they_gave_up or (ours.is_given_up and not they_had_a_hint)
  is_given_up = was_given_up and sheet == Sheet.blank() and not record.is_solved
  Work { sheet, record, is_given_up }
}
