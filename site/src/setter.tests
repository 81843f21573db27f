import ./contradiction { contradictions }
import ./deduction { next_step }
import ./sheet { Mark }

fn hardest_step_needed(calls: [Call]) -> Technique {
  var sheet = Sheet.blank(), hardest = Technique.last_place
  while next_step(sheet, calls) is some(step) {
    if Int(step.technique) > Int(hardest) { hardest = step.technique }
    step.write_on(edit sheet)
  }

  hardest
}

test "each call is usable as soon as those above it have been worked out" (edition: Edition) {
  set_time_limit(2m)
  calls = set_puzzle(edition).calls
  for index, call in calls {
    sheet = worked_out(Sheet.blank(), calls[..index], edition.shift.hardest)
    step = step_from_call(sheet, call, index) else panic("call {index + 1} isn't usable")
    expect Int(step.technique) <= Int(edition.shift.hardest)
  }
}

test "each shift is as hard as it says, and has the calls that the brief promises" {
  edition = Edition {
    shift: each(Shift.day, Shift.evening, Shift.night),
    number: each(1, 2, 3, 500, 9999),
  }

  calls = set_puzzle(edition).calls
  expect hardest_step_needed(calls) == edition.shift.hardest
  expect calls.size <= 15 and calls.all(call => call.legs.size <= edition.shift.longest_call)
  expect calls.any(call => call.legs.any(leg => leg.is_backward))
  expect calls.any(call => Set.of(call.legs.map(leg => leg.panel)).size < call.legs.size)
}

// Writes a call as "2Rb5": line 2, through red and back through blue, rang subscriber 5.
fn shorthand(call: Call) -> Text {
  letters =
    call.legs.map(leg => if leg.is_backward { leg.panel.name[..1] } else { leg.panel.title[..1] })
  "{call.line}{letters.join("")}{call.rings}"
}

fn first_notebook(shift: Shift) -> Text {
  set_puzzle(Edition { shift, number: 1 }).calls.map(shorthand).join(" ")
}

// Saved games and shared links name only an edition, so its puzzle must never change.
test "the first notebooks stay as they were published" {
  expect first_notebook(:day)
    == "6R4 1B6 4GB6 4BG1 1GB4 6RR6 2RGb4 5GRG4 3rGR6 3rbr4 1RBR1 6BRR2 3BGR5 3rrB5 3GBg4"
  expect first_notebook(:evening)
    == "1g3 4R4 3GB5 1BG6 1BGR5 4rgr4 5Grg3 3GGG5 1BGb6 5gbb3 2rrG6 2Rbb4"
  expect first_notebook(:night)
    == "1RR4 2GG4 2Gb1 2bG6 2r2 2RRRB3 2RRG5 1bggb1 6RBR2 1Rb3 1Gr4 3bRgg4 5RgBg4 4rGBG1"
}

test "a full sheet that's wrong anywhere shows a contradiction" (
  edition: Edition,
  a: Socket,
  b: Socket,
  panel: Panel,
) {
  set_time_limit(2m)
  puzzle = set_puzzle(edition)
  leg = Leg { panel }
  var sheet = worked_out(Sheet.blank(), puzzle.calls, :narrowing)
  sheet.write(Mark { cord: leg.cord(a, puzzle.solution.exit(leg, b)), sign: :tick })
  sheet.write(Mark { cord: leg.cord(b, puzzle.solution.exit(leg, a)), sign: :tick })
  expect sheet.is_full()
  expect contradictions(sheet, puzzle.calls).is_empty() == (a == b)
}
