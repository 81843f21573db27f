import codec
import sha256
import ./contradiction { contradictions }
import ./deduction { next_step }
import ./pencil { Pencil, Skill }
import ./sheet { Mark }

fn hardest_step_needed(calls: [Call]) -> Technique {
  var sheet = Sheet.blank(), hardest = Technique.last_place
  while next_step(sheet, calls) is some(step) {
    if Int(step.technique) > Int(hardest) { hardest = step.technique }
    step.write_on(edit sheet)
  }

  hardest
}

test "each call is usable as soon as those above it have been worked out" (edition: Edition) {
  set_time_limit(2m)
  calls = set_puzzle(edition).calls
  for index, call in calls {
    sheet = worked_out(Sheet.blank(), calls[..index], edition.shift.hardest)
    step = step_from_call(sheet, call, index) else panic("call {index + 1} isn't usable")
    expect Int(step.technique) <= Int(edition.shift.hardest)
  }
}

test "each shift is as hard as it says, and has the calls that the brief promises" {
  edition = Edition {
    shift: each(Shift.day, Shift.evening, Shift.night),
    number: each(1, 2, 3, 500, 9999),
  }

  calls = set_puzzle(edition).calls
  expect hardest_step_needed(calls) == edition.shift.hardest
  expect calls.size <= 15 and calls.all(call => call.legs.size <= edition.shift.longest_call)
  expect calls.any(call => call.legs.any(leg => leg.is_backward))
  expect calls.any(call => Set.of(call.legs.map(leg => leg.panel)).size < call.legs.size)
}

test "a plain solver finds every notebook in order, and just as hard as its shift" {
  set_time_limit(10m)
  (shift, needed, too_little, longest_call) = each<(Shift, Skill, Skill?, Int)>(
    (:day, :one_cord, none, 3),
    (:evening, :meeting, :one_cord, 3),
    (:night, :crosses, :meeting, 4),
  )

  for number in 1..=9999 {
    puzzle = set_puzzle(Edition { shift, number })
    calls = puzzle.calls
    var solver = Pencil(needed)
    for index, call in calls {
      if not solver.use_call(call) { panic("call {index + 1} of No. {number} isn't usable") }
      solver.work_out(calls[..=index])
    }

    if not solver.has_found(puzzle.solution) { panic("No. {number} is too hard") }
    if too_little is some(skill) {
      var novice = Pencil(skill)
      novice.work_out(calls)
      if novice.has_found(puzzle.solution) { panic("No. {number} is too easy") }
    }

    expect calls.size <= 15 and calls.all(call => call.legs.size <= longest_call)
    expect calls.any(call => call.legs.any(leg => leg.is_backward))
    expect calls.any(call => Set.of(call.legs.map(leg => leg.panel)).size < call.legs.size)
    for panel in Panel.all {
      expect sockets.count(input => puzzle.solution.exit(Leg { panel }, input) == input) <= 1
    }
  }
}

// Writes a call as "2Rb5": line 2, through red and back through blue, rang subscriber 5.
fn shorthand(call: Call) -> Text {
  letters =
    call.legs.map(leg => if leg.is_backward { leg.panel.name[..1] } else { leg.panel.title[..1] })
  "{call.line}{letters.join("")}{call.rings}"
}

fn notebook(shift: Shift, number: Number) -> Text {
  set_puzzle(Edition { shift, number }).calls.map(shorthand).join(" ")
}

// Saved games and shared links name only an edition, so its puzzle must never change.
test "the first notebooks stay as they were published" {
  expect notebook(:day, 1)
    == "6R4 1B6 4GB6 4BG1 1GB4 6RR6 2RGb4 5GRG4 3rGR6 3rbr4 1RBR1 6BRR2 3BGR5 3rrB5 3GBg4"
  expect notebook(:evening, 1)
    == "1g3 4R4 3GB5 1BG6 1BGR5 4rgr4 5Grg3 3GGG5 1BGb6 5gbb3 2rrG6 2Rbb4"
  expect notebook(:night, 1)
    == "1RR4 2GG4 2Gb1 2bG6 2r2 2RRRB3 2RRG5 1bggb1 6RBR2 1Rb3 1Gr4 3bRgg4 5RgBg4 4rGBG1"
}

// The SHA-256 of a shift's notebooks, one to a line. Mend the code if one changes, and not this.
table published_digest(shift: Shift) -> Str {
  :day     => "33d430b42b15b77ebc1c6bf8c7f2bc708b0dab27f1ed1ca022eebec9864c7644"
  :evening => "8021d99f003553268e441b45c6d48df67f73cab96fbd87c06d2cce90f5c72e8d"
  :night   => "b3861342f842d9d5e1eacecb9176c5c63a9779f7ce722c2dd6747602ffbd3640"
}

test "the setter finishes all 29,997 notebooks, and each stays as it was published" {
  set_time_limit(10m)
  shift = each(Shift.day, Shift.evening, Shift.night)
  var hash = sha256.Sha256()
  for number in 1..=9999 { hash.add("{notebook(shift, number)}\n") }
  expect codec.hex(hash.digest()) == published_digest(shift)
}

test "a full sheet that's wrong anywhere shows a contradiction" (
  edition: Edition,
  a: Socket,
  b: Socket,
  panel: Panel,
) {
  set_time_limit(2m)
  puzzle = set_puzzle(edition)
  leg = Leg { panel }
  var sheet = worked_out(Sheet.blank(), puzzle.calls, :narrowing)
  sheet.write(Mark { cord: leg.cord(a, puzzle.solution.exit(leg, b)), sign: :tick })
  sheet.write(Mark { cord: leg.cord(b, puzzle.solution.exit(leg, a)), sign: :tick })
  expect sheet.is_full()
  expect contradictions(sheet, puzzle.calls).is_empty() == (a == b)
}
