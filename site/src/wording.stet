// Puts calls, cords and deductions into words.
import ./subscribers { subscriber_at }
import ./trace { Trace }
import ./wiring { Call, Cord, Leg }

fn leg_phrase(leg: Leg) -> Text {
  if leg.is_backward { "backward through {leg.panel.name}" } else { "through {leg.panel.name}" }
}

pub fn call_sentence(call: Call) -> Text {
  route = call.legs.map(leg_phrase).join(", then ")
  "Line {call.line} went {route}, and rang the {subscriber_at(call.rings).name}."
}

// A cord is always named from its input to its output, whichever way a call used it.
pub fn cord_name(cord: Cord) -> Text { "{cord.panel.name} {cord.input}→{cord.output}" }

// Joins items as in "a, b and c".
fn listed(items: [Text], conjunction: Str = "and") -> Text {
  if items.size < 2 { return items.join("") }
  "{items[..items.size - 1].join(", ")} {conjunction} {items[items.size - 1]}"
}

pub fn unplugged_sentence(cords: [Cord]) -> Text {
  "Unplugged {listed(cords.map(cord_name))}. A socket holds only one cord."
}

// Says how far a call has been traced, and leaves the deduction to the player.
pub fn progress_sentence(call: Call, traced: Trace) -> Text {
  match traced.gap() {
    0 => "The {subscriber_at(traced.from).name} picks up: “{subscriber_at(traced.from).greeting}”"
    1 => {
      panel = call.legs[traced.start].panel.name
      "One cord is missing. Tick the cell of the {panel} grid that joins the two glowing sockets."
    }
    2 => "Two cords are missing, and they must meet at the same number. The dotted lines show where each could still go."
    else => "{traced.gap()} legs are still dark. Other calls will have to light some of them first."
  }
}
