// Words a hint in two stages: a nudge that says where to look, and then the reasoning.
import ./deduction { Step }
import ./puzzle { Hint }
import ./sheet { Mark, Sheet }
import ./trace { Span, trace }
import ./wiring { Call, Jack, Socket, sockets }
import ./wording { jack_name, leg_phrase, listed }

// `marks` are to be written, or rubbed out if the hint is about a mistake.
pub data Advice { hint: Hint, nudge: Text, reasoning: Text, marks: List<Mark> }

pub fn advice_for(hint: Hint, sheet: Sheet, calls: [Call]) -> Advice {
  match hint {
    :mistake(mark) => Advice {
      hint,
      nudge: "A mark in the {mark.cord.panel.name} grid is wrong.",
      reasoning: "This mark doesn’t match the real wiring:",
      marks: [mark],
    }
    :step(step) => {
      (nudge, reasoning) = match step.source {
        :jack(jack) => explain_jack(jack)
        :call(index) => explain_call(step, calls[index], index, sheet)
      }

      Advice { hint, nudge, reasoning, marks: step.marks }
    }
  }
}

// The player may write a step's marks by hand, one at a time, and the advice waits for the last.
pub fn Advice.outlasts(self, before: Sheet, after: Sheet) -> Bool {
  @hint is :step(_)
    and before.marks().all(mark => after.has(mark))
    and after.marks().all(mark => before.has(mark) or @marks.has(mark))
    and not @marks.all(mark => after.knows(mark))
}

fn explain_jack(jack: Jack) -> (Text, Text) {
  line = if jack.leg.is_backward { "column" } else { "row" }
  (
    "A {line} of the {jack.leg.panel.name} grid has only one cell left.",
    "Every socket has a cord, and all the others are ruled out for {jack_name(jack)}. So write",
  )
}

fn explain_call(step: Step, call: Call, index: Size, sheet: Sheet) -> (Text, Text) {
  traced = trace(sheet, call)
  if step.technique == :one_gap {
    leg = call.legs[traced.start]
    (entry, exit) = if leg.is_backward { ("output", "input") } else { ("input", "output") }
    return (
      "Look at call {index + 1}. Only one of its cords is missing.",
      "Going {leg_phrase(leg)}, the call enters at {entry} {traced.from} and has to leave by {exit} {traced.to}. So write",
    )
  }

  (
    "Look at call {index + 1}. At which numbers could its two missing cords meet?",
    "{explain_span(traced.span(call), sheet)} So write",
  )
}

fn explain_span(span: Span, sheet: Sheet) -> Text {
  reached = sockets.filter(middle => sheet.allows(span.cord_into(middle)))
  leaving = sockets.filter(middle => sheet.allows(span.cord_out_of(middle)))
  middles = span.middles(sheet)
  clashing = reached.filter(middle => leaving.has(middle) and not middles.has(middle))
  ends =
    "The first cord can reach {choices(reached)}, and the second can start from {choices(leaving)}."
  clash = if clashing.is_empty() {
    ""
  } else {
    " Meeting at {choices(clashing)} would put two cords in one socket."
  }

  "{ends}{clash} They must meet at {choices(middles)}."
}

fn choices(numbers: [Socket]) -> Text {
  if numbers.size == sockets.size { return "any number" }
  listed(numbers.map(number => "{number}"), conjunction: "or")
}
