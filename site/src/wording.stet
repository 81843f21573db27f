// Puts calls, cords and deductions into words.
import ./subscribers { subscriber_at }
import ./wiring { Call, Cord, Leg }

fn leg_phrase(leg: Leg) -> Text {
  if leg.is_backward { "backward through {leg.panel.name}" } else { "through {leg.panel.name}" }
}

pub fn call_sentence(call: Call) -> Text {
  route = call.legs.map(leg_phrase).join(", then ")
  "Line {call.line} went {route}, and rang the {subscriber_at(call.rings).name}."
}

// A cord is always named from its input to its output, whichever way a call used it.
pub fn cord_name(cord: Cord) -> Text { "{cord.panel.name} {cord.input}→{cord.output}" }

// Joins items as in "a, b and c".
fn listed(items: [Text], conjunction: Str = "and") -> Text {
  if items.size < 2 { return items.join("") }
  "{items[..items.size - 1].join(", ")} {conjunction} {items[items.size - 1]}"
}

pub fn unplugged_sentence(cords: [Cord]) -> Text {
  "Unplugged {listed(cords.map(cord_name))}. A socket holds only one cord."
}
