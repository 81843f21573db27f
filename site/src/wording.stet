// Puts calls, cords and deductions into words.
import ./subscribers { subscriber_at }
import ./wiring { Call, Leg }

fn leg_phrase(leg: Leg) -> Text {
  if leg.is_backward { "backward through {leg.panel.name}" } else { "through {leg.panel.name}" }
}

pub fn call_sentence(call: Call) -> Text {
  route = call.legs.map(leg_phrase).join(", then ")
  "Line {call.line} went {route}, and rang the {subscriber_at(call.rings).name}."
}
