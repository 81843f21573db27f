// Finds marks that can't all be right. Nothing here knows the hidden wiring.
import ./sheet { Mark, Sheet }
import ./trace { Span, Trace, trace }
import ./wiring { Call, Jack, Socket, Wiring, all_jacks, socket_count }

// Either the call at this place in the notebook can't get through, or a socket has no cord left.
pub type Trouble = call(index: Size) | jack(Jack)

pub data Contradiction { trouble: Trouble, marks: List<Mark> }

spec fn has_a_mistake(marks: [Mark], wiring: Wiring) -> Bool {
  any mark in marks { not mark.is_true_of(wiring) }
}

// The call reaches the wrong person, or its gap has one or two legs and no way through.
pub spec fn is_blocked(sheet: Sheet, call: Call, traced: Trace) -> Bool {
  traced.end <= call.legs.size and match traced.gap() {
    0 => traced.from != call.rings
    1 => not sheet.allows(call.legs[traced.start].cord(traced.from, traced.to))
    2 => every middle: Socket { not traced.span(call).can_pass(sheet, middle) }
    else => false
  }
}

pub spec fn has_no_cord_left(sheet: Sheet, jack: Jack) -> Bool {
  every other_end: Socket { not sheet.allows(jack.cord_to(other_end)) }
}

// The mark is a cord that carried the call, or it rules out one that the call's gap could use.
spec fn bears_on_call(mark: Mark, call: Call, traced: Trace) -> Bool {
  has_carried = mark.sign == :tick and any hop in traced.hops { hop.cord == mark.cord }
  has_carried
    or (traced.end <= call.legs.size and match traced.gap() {
      1 => mark.rules_out(call.legs[traced.start].cord(traced.from, traced.to))
      2 => bears_on_span(mark, traced.span(call))
      else => false
    })
}

spec fn bears_on_span(mark: Mark, span: Span) -> Bool {
  any middle: Socket {
    mark.rules_out(span.cord_into(middle)) or mark.rules_out(span.cord_out_of(middle))
  }
}

// There's a mark for each of the socket's six cords, which rules that cord out.
spec fn shuts_jack(marks: [Mark], jack: Jack) -> Bool {
  marks.size == socket_count
    and every other_end: Socket { marks[other_end - 1].rules_out(jack.cord_to(other_end)) }
}

// The marks are the cords that carried the call, and at most one more for each way through its gap.
spec fn shuts_call(marks: [Mark], call: Call, traced: Trace) -> Bool {
  ways = if traced.gap() == 2 { socket_count } else { traced.gap() }
  marks.size <= traced.hops.size + ways
    and (every hop in traced.hops { marks.has(Mark { cord: hop.cord, sign: :tick }) })
    and every mark in marks { bears_on_call(mark, call, traced) }
}

// The marks that stop a call, or none if it gets through or still might. A call with a gap of
// three legs or more is left alone until it has been traced further.
pub fn marks_against_call(sheet: Sheet, call: Call) -> List<Mark>? {
  claim if result is some(marks) {
    marks.all(mark => sheet.has(mark)) and every wiring: Wiring {
      if wiring.fits(call) { has_a_mistake(marks, wiring) }
    }
  }

  claim if result is some(marks) { shuts_call(marks, call, trace(sheet, call)) }
  claim (result is not none) == is_blocked(sheet, call, trace(sheet, call))

  // A call that's traced right through to the wrong person is never missed.
  claim if trace(sheet, call).gap() == 0 { (result is none) == trace(sheet, call).is_connected() }
  claim every wiring: Wiring {
    if sheet.spells(wiring) and result is none { wiring.fits(call) }
  }

  traced = trace(sheet, call)

  // With a whole wiring ticked, there's no cord at which a trace could stop.
  prove every wiring: Wiring {
    if sheet.spells(wiring) { traced.gap() == 0 }
  } by {
    if traced.gap() > 0 {
      leg = call.legs[traced.start]
      prove sheet.is_ticked(leg.cord(traced.from, wiring.exit(leg, traced.from)))
    }
  }

  ticks = traced.hops.map(hop => Mark { cord: hop.cord, sign: :tick })
  match traced.gap() {
    0 => if traced.is_connected() { none } else { ticks }
    1 => ticks + [try sheet.obstacle(call.legs[traced.start].cord(traced.from, traced.to))]
    2 => ticks + try marks_against_span(sheet, traced.span(call))
    else => none
  }
}

// One mark for each way through the span, if they're all shut.
fn marks_against_span(sheet: Sheet, span: Span) -> List<Mark>? {
  claim if result is some(marks) {
    marks.all(mark => sheet.has(mark)) and every wiring: Wiring {
      if span.is_true_of(wiring) { has_a_mistake(marks, wiring) }
    }
  }

  claim if result is some(marks) {
    marks.size <= socket_count and every mark in marks { bears_on_span(mark, span) }
  }

  claim (result is not none) == every middle: Socket { not span.can_pass(sheet, middle) }

  var marks = List<Mark>()
  for middle in 1..=socket_count {
    invariant marks.all(mark => sheet.has(mark))
    invariant every wiring: Wiring {
      passed = wiring.exit(span.first, span.from)
      if passed < middle and span.is_true_of(wiring) { has_a_mistake(marks, wiring) }
    }

    (into, out_of) = (span.cord_into(middle), span.cord_out_of(middle))
    if into.clashes_with(out_of) { continue }
    marks.push(sheet.obstacle(into) else try sheet.obstacle(out_of))
  }

  marks
}

// The marks that rule out every cord in a row or a column, if they do.
fn marks_against_jack(sheet: Sheet, jack: Jack) -> List<Mark>? {
  claim if result is some(marks) {
    marks.all(mark => sheet.has(mark)) and every wiring: Wiring { has_a_mistake(marks, wiring) }
  }

  claim if result is some(marks) { shuts_jack(marks, jack) }
  claim (result is not none) == has_no_cord_left(sheet, jack)

  var marks = List<Mark>()
  for other_end in 1..=socket_count {
    invariant every wiring: Wiring {
      if wiring.exit(jack.leg, jack.socket) < other_end { has_a_mistake(marks, wiring) }
    }

    marks.push(try sheet.obstacle(jack.cord_to(other_end)))
  }

  marks
}

// It's no false alarm. Its marks are on the sheet, and no wiring agrees with all of them and with
// the call that it names.
pub spec fn Contradiction.is_real(self, sheet: Sheet, calls: [Call]) -> Bool {
  @marks.all(mark => sheet.has(mark)) and every wiring: Wiring {
    match @trouble {
      :call(index) => index < calls.size
        and if wiring.fits(calls[index]) { has_a_mistake(@marks, wiring) }
      :jack(_) => has_a_mistake(@marks, wiring)
    }
  }
}

// It shows the cords involved in the very call or socket that it names, and no others.
pub spec fn Contradiction.is_to_the_point(self, sheet: Sheet, calls: [Call]) -> Bool {
  match @trouble {
    :call(index) =>
      index < calls.size and shuts_call(@marks, calls[index], trace(sheet, calls[index]))
    :jack(jack) => shuts_jack(@marks, jack)
  }
}

pub fn contradictions(sheet: Sheet, calls: [Call]) -> List<Contradiction> {
  claim every found in result { found.is_real(sheet, calls) }
  claim every found in result { found.is_to_the_point(sheet, calls) }

  // No blocked call is missed, and no empty row or column.
  claim every index, call in calls {
    if is_blocked(sheet, call, trace(sheet, call)) {
      any found in result { found.trouble == :call(index) }
    }
  }

  claim every jack: Jack {
    if has_no_cord_left(sheet, jack) {
      any found in result { found.trouble == :jack(jack) }
    }
  }

  // A player who has made no mistake is never told of one.
  claim every wiring: Wiring {
    if sheet.is_true_of(wiring) and wiring.fits_all(calls) { result.is_empty() }
  }

  // And one who has ticked a whole wiring that's wrong is always shown why.
  claim every wiring: Wiring {
    if sheet.spells(wiring) and result.is_empty() { wiring.fits_all(calls) }
  }

  var found = List<Contradiction>()
  for index, call in calls {
    invariant every wiring: Wiring {
      if sheet.spells(wiring) and found.is_empty() { wiring.fits_all(calls[..index]) }
    }

    if marks_against_call(sheet, call) is some(marks) {
      found.push(Contradiction { trouble: :call(index), marks })
    }
  }

  for jack in all_jacks() {
    if marks_against_jack(sheet, jack) is some(marks) {
      found.push(Contradiction { trouble: :jack(jack), marks })
    }
  }

  found
}
