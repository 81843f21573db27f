// The notebook that's open, with its marks and their history. They're one value so that no handler
// can carry one notebook's marks, or its Undo, over to another.
import extra/undo { History }
import ./progress { Progress, has_same_record }
import ./setter { Edition }
import ./sheet { Sheet }
import ./wiring { Cord }

pub type Play {
  pub readonly edition: Edition,
  pub readonly sheet: Sheet,
  // The sheet as it was before the latest move, undo or redo.
  previous: Sheet,
  history: History<Sheet>,
}
  // Nothing that's done in a notebook changes which puzzle it is.
  claim every method { @edition == old @edition }

// This is the only way to get a Play, and so the only way to change the puzzle.
pub fn Play.resume(edition: Edition, progress: Progress) -> Play {
  claim result.edition == edition and result.sheet == progress.sheet(edition)
  claim not result.can_undo() and not result.can_redo()
  claim result.previous == result.sheet

  sheet = progress.sheet(edition)
  Play { edition, sheet, previous: sheet, history: History<Sheet>.new() }
}

pub fn Play.can_undo(self) -> Bool { @history.can_undo() }

pub fn Play.can_redo(self) -> Bool { @history.can_redo() }

pub fn Play.make_move(edit self, next: Sheet) {
  claim @sheet == next and @previous == old @sheet and not @can_redo()

  @history.record(@sheet)
  (@previous, @sheet) = (@sheet, next)
}

// Both return false if there was no move to take back or to make again.
pub fn Play.undo(edit self) -> Bool {
  claim @previous == old @sheet

  @previous = @sheet
  @history.undo(edit @sheet)
}

pub fn Play.redo(edit self) -> Bool {
  claim @previous == old @sheet

  @previous = @sheet
  @history.redo(edit @sheet)
}

// Takes the marks that another tab has saved, and returns false if there's nothing to take. The
// history is dropped, since Undo would otherwise erase what the other tab did. A notebook that's
// given up loses it even if its grids were blank already, since Undo would bring its marks back.
pub fn Play.catch_up(edit self, progress: Progress) -> Bool {
  claim @sheet == progress.sheet(@edition)
  claim result == (@sheet != old @sheet or progress.is_given_up(@edition))
  claim if result { not @can_undo() and not @can_redo() } else { identical(self, old self) }
  claim if result { @previous == @sheet }

  theirs = progress.sheet(@edition)
  if theirs == @sheet and not progress.is_given_up(@edition) { return false }
  (@previous, @sheet) = (theirs, theirs)
  @history.clear()
  true
}

// Makes the latest move on the saved sheet, which may have marks that this tab hasn't heard of.
pub fn Play.keep_in(self, edit progress: Progress) {
  claim every cord: Cord {
    if @sheet.sign_at(cord) != @previous.sign_at(cord) {
      progress.sheet(@edition).sign_at(cord) == @sheet.sign_at(cord)
    }
  }

  // If no other tab has been at this notebook, what's saved is just what the player sees.
  claim if (old progress).sheet(@edition) == @previous {
    every cord: Cord {
      progress.sheet(@edition).sign_at(cord) == @sheet.sign_at(cord)
    }
  }

  // Whatever another tab has saved, a cell that this move didn't touch stays as it was saved,
  // unless it held a cord in a socket that the move has plugged.
  claim every cord: Cord {
    saved = (old progress).sheet(@edition).sign_at(cord)
    if @sheet.sign_at(cord) == @previous.sign_at(cord) {
      is_unplugged = saved == :tick and any other: Cord {
        @sheet.is_ticked(other) and not @previous.is_ticked(other) and other.clashes_with(cord)
      }

      progress.sheet(@edition).sign_at(cord) == if is_unplugged { none } else { saved }
    }
  }

  claim every other: Edition {
    other == @edition or progress.sheet(other) == old progress.sheet(other)
  }

  claim every other: Edition {
    other == @edition or has_same_record(old progress, progress, other)
  }

  var merged = progress.sheet(@edition)
  merged.repeat_move(@previous, @sheet)
  progress.keep(@edition, merged)
}
