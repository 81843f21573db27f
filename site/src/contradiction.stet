// Finds marks that can't all be right. Nothing here knows the hidden wiring.
import ./sheet { Mark, Sheet }
import ./trace { Span, trace }
import ./wiring { Call, Jack, Wiring, all_jacks, socket_count }

// Either the call at this place in the notebook can't get through, or a socket has no cord left.
pub type Trouble = call(index: Size) | jack(Jack)

pub data Contradiction { trouble: Trouble, marks: List<Mark> }

spec fn has_a_mistake(marks: [Mark], wiring: Wiring) -> Bool {
  any mark in marks { not mark.is_true_of(wiring) }
}

// The marks that stop a call, or none if it gets through or still might. A call with a gap of
// three legs or more is left alone until it has been traced further.
pub fn marks_against_call(sheet: Sheet, call: Call) -> List<Mark>? {
  claim if result is some(marks) {
    marks.all(mark => sheet.has(mark)) and every wiring: Wiring {
      if wiring.fits(call) { has_a_mistake(marks, wiring) }
    }
  }

  // A call that's traced right through to the wrong person is never missed.
  claim if trace(sheet, call).gap() == 0 { (result is none) == trace(sheet, call).is_connected() }

  traced = trace(sheet, call)
  ticks = traced.hops.map(hop => Mark { cord: hop.cord, sign: :tick })
  match traced.gap() {
    0 => if traced.is_connected() { none } else { ticks }
    1 => ticks + [try sheet.obstacle(call.legs[traced.start].cord(traced.from, traced.to))]
    2 => ticks + try marks_against_span(sheet, traced.span(call))
    else => none
  }
}

// One mark for each way through the span, if they're all shut.
fn marks_against_span(sheet: Sheet, span: Span) -> List<Mark>? {
  claim if result is some(marks) {
    marks.all(mark => sheet.has(mark)) and every wiring: Wiring {
      if span.is_true_of(wiring) { has_a_mistake(marks, wiring) }
    }
  }

  var marks = List<Mark>()
  for middle in 1..=socket_count {
    invariant marks.all(mark => sheet.has(mark))
    invariant every wiring: Wiring {
      passed = wiring.exit(span.first, span.from)
      if passed < middle and span.is_true_of(wiring) { has_a_mistake(marks, wiring) }
    }

    (into, out_of) = (span.cord_into(middle), span.cord_out_of(middle))
    if into.clashes_with(out_of) { continue }
    marks.push(sheet.obstacle(into) else try sheet.obstacle(out_of))
  }

  marks
}

// The marks that rule out every cord in a row or a column, if they do.
fn marks_against_jack(sheet: Sheet, jack: Jack) -> List<Mark>? {
  claim if result is some(marks) {
    marks.all(mark => sheet.has(mark)) and every wiring: Wiring { has_a_mistake(marks, wiring) }
  }

  var marks = List<Mark>()
  for other_end in 1..=socket_count {
    invariant every wiring: Wiring {
      if wiring.exit(jack.leg, jack.socket) < other_end { has_a_mistake(marks, wiring) }
    }

    marks.push(try sheet.obstacle(jack.cord_to(other_end)))
  }

  marks
}

// It's no false alarm. Its marks are on the sheet, and no wiring agrees with all of them and with
// the call that it names.
pub spec fn Contradiction.is_real(self, sheet: Sheet, calls: [Call]) -> Bool {
  @marks.all(mark => sheet.has(mark)) and every wiring: Wiring {
    match @trouble {
      :call(index) => index < calls.size
        and if wiring.fits(calls[index]) { has_a_mistake(@marks, wiring) }
      :jack(_) => has_a_mistake(@marks, wiring)
    }
  }
}

pub fn contradictions(sheet: Sheet, calls: [Call]) -> List<Contradiction> {
  claim every found in result { found.is_real(sheet, calls) }
  claim every index, call in calls {
    if marks_against_call(sheet, call) is not none {
      any found in result { found.trouble == :call(index) }
    }
  }

  var found = List<Contradiction>()
  for index, call in calls {
    if marks_against_call(sheet, call) is some(marks) {
      found.push(Contradiction { trouble: :call(index), marks })
    }
  }

  for jack in all_jacks() {
    if marks_against_jack(sheet, jack) is some(marks) {
      found.push(Contradiction { trouble: :jack(jack), marks })
    }
  }

  found
}
