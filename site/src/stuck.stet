// Says what it means to be stuck, for the proof that a player never is. None of it is run.
//
// The proof rests on one fact, which deduction.stet claims of each kind of step: a sheet that's
// stuck already knows whatever could be deduced from a sheet that knows less.
import ./sheet { Mark, Sheet }
import ./trace { Span, Trace }
import ./wiring { Call, Cord, Jack, Socket, Wiring }

// `later` has no mistakes, and knows everything that's written on `earlier`.
pub spec fn is_ahead_of(later: Sheet, earlier: Sheet, wiring: Wiring) -> Bool {
  later.is_true_of(wiring) and every cord: Cord {
    if earlier.sign_at(cord) is some(sign) { later.knows(Mark { cord, sign }) }
  }
}

pub proof fn knows_as_much(later: Sheet, earlier: Sheet, wiring: Wiring) {
  about is_ahead_of(later, earlier, wiring)
  claim if is_ahead_of(later, earlier, wiring) {
    every cord: Cord {
      (not earlier.is_ticked(cord) or later.is_ticked(cord))
        and (not later.allows(cord) or earlier.allows(cord))
    }
  }
}

// If only the true cord is left at this jack, it has been ticked.
pub spec fn is_jack_used_up(sheet: Sheet, wiring: Wiring, jack: Jack) -> Bool {
  true_end = wiring.exit(jack.leg, jack.socket)
  sheet.is_ticked(jack.cord_to(true_end))
    or any other: Socket { other != true_end and sheet.allows(jack.cord_to(other)) }
}

// Every dead end is ruled out, and if only the true way through is left, it has been ticked.
pub spec fn is_span_used_up(sheet: Sheet, wiring: Wiring, span: Span) -> Bool {
  true_middle = wiring.exit(span.first, span.from)
  is_ticked =
    sheet.is_ticked(span.cord_into(true_middle)) and sheet.is_ticked(span.cord_out_of(true_middle))
  is_open = any other: Socket { other != true_middle and span.can_pass(sheet, other) }
  (is_ticked or is_open) and every middle: Socket {
    span.can_pass(sheet, middle)
      or not (sheet.allows(span.cord_into(middle)) or sheet.allows(span.cord_out_of(middle)))
  }
}

// The cord isn't there, and no later sheet allows it once the span is used up.
pub spec fn is_dead_end(sheet: Sheet, span: Span, cord: Cord) -> Bool {
  every wiring: Wiring {
    if sheet.is_true_of(wiring) and span.is_true_of(wiring) {
      not wiring.has(cord) and every later: Sheet {
        if is_ahead_of(later, sheet, wiring) and is_span_used_up(later, wiring, span) {
          not later.allows(cord)
        }
      }
    }
  }
}

// The call's true cords are ticked, except perhaps for the legs in `start..end`.
pub spec fn is_known_outside(
  sheet: Sheet,
  wiring: Wiring,
  call: Call,
  start: Int,
  end: Int,
) -> Bool {
  every index in 0..call.legs.size {
    start <= index < end or sheet.is_ticked(wiring.cord_on(call, index))
  }
}

pub spec fn span_at(wiring: Wiring, call: Call, index: Size) -> Span {
  require index + 2 <= call.legs.size

  Span {
    from: wiring.socket_after(call.line, call.legs, index),
    first: call.legs[index],
    second: call.legs[index + 1],
    to: wiring.socket_after(call.line, call.legs, index + 2),
  }
}

// Any gap of one leg has been closed, and any gap of two has given all that it can.
pub spec fn is_call_used_up(sheet: Sheet, wiring: Wiring, call: Call) -> Bool {
  has_no_single_gap = every index in 0..call.legs.size {
    if is_known_outside(sheet, wiring, call, index, index + 1) {
      sheet.is_ticked(wiring.cord_on(call, index))
    }
  }

  has_no_single_gap and every index in 0..call.legs.size - 1 {
    if is_known_outside(sheet, wiring, call, index, index + 2) {
      is_span_used_up(sheet, wiring, span_at(wiring, call, index))
    }
  }
}

pub spec fn is_stuck(sheet: Sheet, wiring: Wiring, calls: [Call]) -> Bool {
  (every jack: Jack { is_jack_used_up(sheet, wiring, jack) })
    and every call in calls { is_call_used_up(sheet, wiring, call) }
}

// Only a call's gap matters to whether it's used up, on this sheet or a later one.
pub spec fn gap_decides(sheet: Sheet, wiring: Wiring, call: Call, traced: Trace) -> Bool {
  require traced.end <= call.legs.size

  match traced.gap() {
    1 => every later: Sheet {
      if is_ahead_of(later, sheet, wiring) and is_call_used_up(later, wiring, call) {
        later.is_ticked(call.legs[traced.start].cord(traced.from, traced.to))
      }
    }
    2 => (not is_span_used_up(sheet, wiring, traced.span(call))
        or is_call_used_up(sheet, wiring, call))
      and every later: Sheet {
        if is_ahead_of(later, sheet, wiring) and is_call_used_up(later, wiring, call) {
          is_span_used_up(later, wiring, traced.span(call))
        }
      }
    else => is_call_used_up(sheet, wiring, call)
  }
}

proof fn ticked_span_is_used_up(sheet: Sheet, wiring: Wiring, call: Call, index: Size) {
  require index + 2 <= call.legs.size
  require sheet.is_ticked(wiring.cord_on(call, index))
    and sheet.is_ticked(wiring.cord_on(call, index + 1))
  require sheet.is_true_of(wiring)
  claim is_span_used_up(sheet, wiring, span_at(wiring, call, index))
}

pub proof fn only_the_gap_matters(sheet: Sheet, wiring: Wiring, call: Call, traced: Trace) {
  require sheet.is_true_of(wiring) and wiring.fits(call)
  require traced.is_faithful(sheet, call) and traced.is_known_outside_gap(sheet, call)
  require traced.gap() < 1 or sheet.follow(call.legs[traced.start], traced.from) is none
  require traced.gap() < 2 or sheet.follow(call.legs[traced.end - 1].reversed(), traced.to) is none
  claim gap_decides(sheet, wiring, call, traced)

  prove wiring.socket_after(call.line, call.legs, traced.start) == traced.from
  prove wiring.socket_after(call.line, call.legs, traced.end) == traced.to
  prove if traced.gap() >= 1 { not sheet.is_ticked(wiring.cord_on(call, traced.start)) }
  prove if traced.gap() >= 1 { not sheet.is_ticked(wiring.cord_on(call, traced.end - 1)) }
  prove every later: Sheet {
    if is_ahead_of(later, sheet, wiring) {
      is_known_outside(later, wiring, call, traced.start, traced.end)
    }
  }

  if traced.gap() == 0 {
    prove every index in 0..call.legs.size - 1 {
      is_span_used_up(sheet, wiring, span_at(wiring, call, index))
    } by {
      ticked_span_is_used_up(sheet, wiring, call, index)
    }
  }
}
