// A notebook of calls that has been checked to be a fair puzzle, and the hints that it gives.
import ./deduction { Step, Technique, next_step, step_from_call }
import ./sheet { Mark, Sheet, full_sheet_spells_its_wiring }
import ./stuck { is_ahead_of, is_call_used_up, is_stuck }
import ./wiring { Call, Cord, Wiring, all_cords }

// Takes every step that can be taken with nothing harder than `hardest`.
pub fn worked_out(start: Sheet, calls: [Call], hardest: Technique) -> Sheet {
  claim is_forced(result, start, calls)

  var sheet = start

  // Each step settles at least one cell, so there can't be more steps than cells.
  for _ in all_cords() {
    step = next_step(sheet, calls) else break
    if Int(step.technique) > Int(hardest) { break }
    step.write_on(edit sheet)
  }

  sheet
}

// What's on `sheet` is true if `start` is, and nobody who began there can be stuck without it.
pub spec fn is_forced(sheet: Sheet, start: Sheet, calls: [Call]) -> Bool {
  every wiring: Wiring {
    if start.is_true_of(wiring) and wiring.fits_all(calls) {
      sheet.is_true_of(wiring) and every later: Sheet {
        if is_ahead_of(later, start, wiring) and is_stuck(later, wiring, calls) {
          is_ahead_of(later, sheet, wiring)
        }
      }
    }
  }
}

// The calls above force a sheet on which this call has a step to give.
pub spec fn is_usable_after(above: [Call], call: Call, solution: Wiring) -> Bool {
  any sheet: Sheet {
    is_forced(sheet, Sheet.blank(), above) and not is_call_used_up(sheet, solution, call)
  }
}

// Works down the notebook as a player would. Returns none if a call has nothing new to give, or
// needs something harder than `hardest`, once those above it have been worked out.
fn worked_out_in_order(calls: [Call], hardest: Technique) -> Sheet? {
  claim if result is some(sheet) { is_forced(sheet, Sheet.blank(), calls) }
  claim every wiring: Wiring {
    if result is not none and wiring.fits_all(calls) {
      every index, call in calls { is_usable_after(calls[..index], call, wiring) }
    }
  }

  var sheet = Sheet.blank()
  for index, call in calls {
    invariant is_forced(sheet, Sheet.blank(), calls[..index])
    invariant every wiring: Wiring {
      if wiring.fits_all(calls) {
        every above in 0..index { is_usable_after(calls[..above], calls[above], wiring) }
      }
    }

    step = try step_from_call(sheet, call, index)
    if Int(step.technique) > Int(hardest) { return none }
    sheet = worked_out(sheet, calls[..index + 1], hardest)
  }

  sheet
}

pub type Puzzle { pub readonly calls: List<Call>, pub readonly solution: Wiring }
  // One wiring accounts for every call, and no other wiring does.
  claim @solution.fits_all(@calls)
  claim every wiring: Wiring {
    if wiring.fits_all(@calls) {
      every cord: Cord { wiring.has(cord) == @solution.has(cord) }
    }
  }
  // A player who has made no mistake isn't stuck until the sheet is full.
  claim every sheet: Sheet {
    if sheet.is_true_of(@solution) and is_stuck(sheet, @solution, @calls) { sheet.is_full() }
  }
  // The notebook is in order: no call has to wait for one that's below it.
  claim every index, call in @calls { is_usable_after(@calls[..index], call, @solution) }

// Refuses a notebook that doesn't lead to its solution call by call, with nothing harder than
// `hardest`.
pub fn Puzzle.of(calls: [Call], solution: Wiring, hardest: Technique) -> Puzzle? {
  claim if result is some(puzzle) { puzzle.calls == calls and puzzle.solution == solution }

  if not solution.fits_all(calls) { return none }
  answer = try worked_out_in_order(calls, hardest)
  if not answer.is_full() { return none }

  // Every mark of the answer was forced, so any wiring that fits the calls is this one.
  prove every wiring: Wiring {
    if wiring.fits_all(calls) { answer.spells(wiring) }
  }

  prove every sheet: Sheet {
    if sheet.is_true_of(solution) and is_stuck(sheet, solution, calls) { sheet.is_full() }
  } by {
    // A player who is stuck knows all that the answer does, which is everything.
    prove is_ahead_of(sheet, answer, solution)
    full_sheet_spells_its_wiring(sheet, solution)
  }

  Puzzle { calls, solution }
}

pub fn Puzzle.first_mistake(self, sheet: Sheet) -> Mark? {
  claim (result is none) == sheet.is_true_of(@solution)
  claim if result is some(mark) { sheet.has(mark) and not mark.is_true_of(@solution) }

  sheet.marks().first_where(mark => not mark.is_true_of(@solution))
}

pub fn Puzzle.is_solved_by(self, sheet: Sheet) -> Bool {
  claim result == sheet.spells(@solution)

  proof full_sheet_spells_its_wiring(sheet, @solution)
  sheet.is_full() and @first_mistake(sheet) is none
}

pub type Hint = mistake(Mark) | step(Step)

pub fn Puzzle.hint(self, sheet: Sheet) -> Hint? {
  // There's a hint for every sheet but a solved one, in whatever order the player has worked.
  claim (result is none) == @is_solved_by(sheet)
  claim if result is some(:mistake(mark)) { sheet.has(mark) and not mark.is_true_of(@solution) }
  claim if result is some(:step(step)) {
    sheet.is_true_of(@solution)
      and step.follows_from(sheet, @calls)
      and step.is_as_described(sheet, @calls)
      and (every mark in step.marks { mark.is_true_of(@solution) })
      and any mark in step.marks { not sheet.knows(mark) }
  }

  if @first_mistake(sheet) is some(mark) { return :mistake(mark) }
  if sheet.is_full() { return none }
  :step(try next_step(sheet, @calls))
}
