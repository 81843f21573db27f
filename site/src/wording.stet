// Puts calls, cords and deductions into words.
import ./contradiction { Contradiction }
import ./record { Record }
import ./sheet { Mark, Sheet }
import ./subscribers { subscriber_at }
import ./trace { Trace, trace }
import ./wiring { Call, Cord, Jack, Leg }

pub fn leg_phrase(leg: Leg) -> Text {
  if leg.is_backward { "backward through {leg.panel.name}" } else { "through {leg.panel.name}" }
}

pub fn call_sentence(call: Call) -> Text {
  route = call.legs.map(leg_phrase).join(", then ")
  "Line {call.line} went {route}, and rang the {subscriber_at(call.rings).name}."
}

// A cord is always named from its input to its output, whichever way a call used it.
pub fn cord_name(cord: Cord) -> Text { "{cord.panel.name} {cord.input}→{cord.output}" }

// Joins items as in "a, b and c".
pub fn listed(items: [Text], conjunction: Str = "and") -> Text {
  if items.size < 2 { return items.join("") }
  "{items[..items.size - 1].join(", ")} {conjunction} {items[items.size - 1]}"
}

pub fn unplugged_sentence(cords: [Cord]) -> Text {
  "Unplugged {listed(cords.map(cord_name))}. A socket holds only one cord."
}

pub fn hints_phrase(record: Record) -> Text {
  count = record.hints else return "hints not recorded"
  if record.is_unaided() { return "unaided" }
  hints = if count == 0 { "no hints" } else { count.with_noun("hint", "hints") }
  if record.is_solved { "with {hints}" } else { hints }
}

// What follows "solved", as in "solved with 2 hints".
pub fn solved_phrase(record: Record) -> Text {
  if record.hints is none { "with {hints_phrase(record)}" } else { hints_phrase(record) }
}

// Says how far a call has been traced, and leaves the deduction to the player.
pub fn progress_sentence(call: Call, traced: Trace) -> Text {
  subscriber = subscriber_at(call.rings)
  if traced.is_connected() {
    return "The {subscriber.name} picks up: “{subscriber.greeting}”"
  }

  "Line {call.line} rang the {subscriber.name}, but {what_is_missing(call, traced)}"
}

fn what_is_missing(call: Call, traced: Trace) -> Text {
  match traced.gap() {
    0 => "your cords take it elsewhere."
    1 => {
      panel = call.legs[traced.start].panel.name
      "one cord is missing. Drag it between the two glowing sockets, or tick its cell in the {panel} grid."
    }
    2 => "two cords are missing. They meet at the same number, and the dotted lines show where each could go. A number at which they can’t meet can be crossed out."
    else =>
      "the trace goes dark for {traced.gap()} panels. Other calls must light some of them first."
  }
}

// Tells someone who can't see the drawing which two sockets are glowing.
pub fn gap_sentence(call: Call, traced: Trace) -> Text {
  if traced.gap() == 0 {
    return "Your cords take it to the {subscriber_at(traced.from).name}."
  }

  entry = Jack { leg: call.legs[traced.start], socket: traced.from }
  exit = Jack { leg: call.legs[traced.end - 1].reversed(), socket: traced.to }
  "The gap runs from {jack_name(entry)} to {jack_name(exit)}."
}

pub fn jack_name(jack: Jack) -> Text {
  "{jack.leg.panel.name} {if jack.leg.is_backward { "output" } else { "input" }} {jack.socket}"
}

pub fn contradiction_sentence(found: Contradiction, sheet: Sheet, calls: [Call]) -> Text {
  match found.trouble {
    :jack(jack) => "Every cord is ruled out for {jack_name(jack)}."
    :call(index) => "Call {index + 1} {what_stops(calls[index], sheet)}."
  }
}

fn what_stops(call: Call, sheet: Sheet) -> Text {
  traced = trace(sheet, call)
  match traced.gap() {
    0 => {
      (wanted, reached) = (subscriber_at(call.rings), subscriber_at(traced.from))
      "rang the {wanted.name}, but your cords take it to the {reached.name}"
    }
    1 => {
      needed = call.legs[traced.start].cord(traced.from, traced.to)
      obstacle = sheet.obstacle(needed) else panic("nothing stops this call")
      "needs {cord_name(needed)}, but {obstacle_phrase(obstacle)}"
    }
    else => {
      span = traced.span(call)
      "has no way left {leg_phrase(span.first)} and then {leg_phrase(span.second)}"
    }
  }
}

fn obstacle_phrase(mark: Mark) -> Text {
  if mark.sign == :cross { "that’s crossed out" } else { "{cord_name(mark.cord)} is in the way" }
}
