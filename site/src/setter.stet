// Makes up the puzzles. It only proposes them: `Puzzle.of` decides whether one is fair.
import json { Json }
import random { Rng }
import ./deduction { Technique, step_from_call }
import ./puzzle { Puzzle, worked_out }
import ./sheet { Sheet }
import ./trace { trace }
import ./wiring { Call, Ends, Leg, Panel, Socket, Wiring, socket_count, sockets }

// A notebook needs its shift's `hardest` technique, and nothing harder.
pub table Shift | title: Str | hardest: Technique | longest_call: Int {
  day           | "Day"      | :one_gap           | 3
  evening       | "Evening"  | :one_middle        | 3
  night         | "Night"    | :narrowing         | 4
}

pub Shift is Json

pub const last_number = 9999
const max_calls = 15

pub type Number = Int where 1 <= it <= last_number

// Names a notebook. The same edition is the same puzzle for everyone.
pub data Edition { shift: Shift, number: Number }
pub Edition is Json

pub fn Edition.plus(self, count: Int) -> Edition? {
  Edition { shift: @shift, number: try Number.of(@number + count) }
}

// The most calls that may be left half traced at once, waiting for a later call to unlock them.
const max_waiting = 4
const candidates_per_call = 10
const plain_opening_calls = 5

pub fn set_puzzle(edition: Edition) -> Puzzle {
  var rng = random.stream(Int(edition.shift), edition.number)
  loop {
    solution = random_wiring(edit rng)
    calls = write_notebook(edit rng, solution, edition.shift)
    if not suits(calls, edition.shift) { continue }
    if Puzzle.of(calls, solution, edition.shift.hardest) is some(puzzle) { return puzzle }
  }
}

fn random_wiring(edit rng: Rng) -> Wiring {
  var outputs: Ends = [[1, 2, 3, 4, 5, 6]; 3]
  for edit panel in outputs {
    // Cords that run straight across are dull, so a panel keeps at most one.
    while sockets.count(input => panel[input - 1] == input) > 1 { rng.shuffle(edit panel) }
  }

  Wiring.of(outputs) else panic("a shuffle repeated a socket")
}

// The setter solves the puzzle as it writes, and only writes a call that's usable at that point.
// That's what puts the notebook in order.
fn write_notebook(edit rng: Rng, solution: Wiring, shift: Shift) -> List<Call> {
  var calls = List<Call>(), sheet = Sheet.blank()
  while not sheet.is_full() {
    calls.push(choose_call(edit rng, solution, shift, sheet, calls))
    sheet = worked_out(sheet, calls, shift.hardest)
  }

  calls
}

// Draws a few usable calls, and keeps the one that takes the most thought.
fn choose_call(
  edit rng: Rng,
  solution: Wiring,
  shift: Shift,
  sheet: Sheet,
  earlier: [Call],
) -> Call {
  waiting = earlier.count(call => not trace(sheet, call).is_connected())
  hardest = if waiting >= max_waiting { Technique.one_middle } else { shift.hardest }
  var usable = List<(Call, Technique)>()
  while usable.size < candidates_per_call {
    call = random_call(edit rng, solution, shift, earlier.size)
    step = step_from_call(sheet, call, earlier.size) else continue
    if Int(step.technique) <= Int(hardest) { usable.push((call, step.technique)) }
  }

  best =
    usable.max_by(((call, technique)) => (Int(technique), call.legs.size)) else panic("no call")
  best.0
}

// The day shift opens with short, simple calls, so that a newcomer meets one idea at a time.
fn random_call(edit rng: Rng, solution: Wiring, shift: Shift, position: Size) -> Call {
  is_plain = shift == :day and position < plain_opening_calls
  length = rng.between(1, if is_plain { 2 } else { shift.longest_call })
  var legs = List<Leg>()
  while legs.size < length {
    leg = Leg { panel: Panel.all[rng.below(3)], is_backward: not is_plain and rng.below(3) == 0 }

    // Going straight back through a panel would only undo the last leg.
    if legs.last() == leg.reversed() or (is_plain and legs.has(leg)) { continue }
    legs.push(leg)
  }

  solution.place_call(Socket(rng.between(1, socket_count)), legs)
}

fn suits(calls: [Call], shift: Shift) -> Bool {
  easier = Technique.all[Int(shift.hardest) - 1]
  calls.size <= max_calls
    and calls.any(call => call.legs.any(leg => leg.is_backward))
    and calls.any(crosses_a_panel_twice)
    and not worked_out(Sheet.blank(), calls, easier).is_full()
}

fn crosses_a_panel_twice(call: Call) -> Bool {
  Panel.all.any(panel => call.legs.count(leg => leg.panel == panel) >= 2)
}
