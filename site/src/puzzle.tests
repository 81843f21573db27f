import ./samples { blue, call, cross, green, red, sample_wiring, tick }
import ./wiring { Leg, Socket }

// Five lines go through red alone, then through red and blue, and then back through green.
fn sample_calls() -> List<Call> {
  routes: List<List<Leg>> = [[red], [red, blue], [blue, green.reversed()]]
  lines: List<Socket> = [1, 2, 3, 4, 5]
  routes.flat_map(legs => lines.map(line => sample_wiring().place_call(line, legs)))
}

fn sample_puzzle() -> Puzzle {
  Puzzle.of(sample_calls(), sample_wiring(), :narrowing) else panic("refused")
}

test "a notebook that leaves two cords in doubt is refused" {
  expect Puzzle.of(sample_calls()[..14], sample_wiring(), :narrowing) is none
}

test "a notebook with a call that didn't happen is refused" {
  expect Puzzle.of(sample_calls() + [call(6, [red], 2)], sample_wiring(), :narrowing) is none
}

test "a notebook with a call that needs one below it is refused" {
  var calls = sample_calls()
  calls.swap(0, 5)
  expect worked_out(Sheet.blank(), calls, :one_gap).is_full()
  expect Puzzle.of(calls, sample_wiring(), :narrowing) is none
}

test "a notebook with a call that tells nothing new is refused" {
  expect Puzzle.of(sample_calls() + [call(6, [red], 1)], sample_wiring(), :narrowing) is none
}

// On a blank sheet, a call that goes through red twice gives only crosses.
test "a notebook that opens with too hard a call is refused" {
  calls = [call(5, [red, red], 1)] + sample_calls()[..3] + sample_calls()[5..]
  expect Puzzle.of(calls, sample_wiring(), :narrowing) is not none
  expect Puzzle.of(calls, sample_wiring(), :one_middle) is none
}

test "a hint points out a wrong cross as well as a wrong tick" {
  wrong = each(cross(:blue, 1, 3), tick(:green, 1, 1))
  expect sample_puzzle().hint(Sheet.of([tick(:red, 1, 2), wrong])) == :mistake(wrong)
}

test "the hints finish any sheet" (marks: List<Mark>) {
  puzzle = sample_puzzle()
  var sheet = Sheet.of(marks)
  while puzzle.hint(sheet) is some(hint) {
    match hint {
      :mistake(mark) => sheet.erase(mark.cord)
      :step(step) => step.write_on(edit sheet)
    }
  }

  expect all_cords().all(cord => sheet.is_ticked(cord) == sample_wiring().has(cord))
}
