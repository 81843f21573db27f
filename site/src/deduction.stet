// The steps that a player can take without guessing. Nothing here knows the hidden wiring.
import ./sheet { Mark, Sheet }
import ./stuck {
  gap_decides, only_the_gap_matters, is_ahead_of, is_call_used_up, is_dead_end, is_jack_used_up,
  is_span_used_up, is_stuck,
}
import ./trace { Span, trace }
import ./wiring { Call, Cord, Jack, Socket, Wiring, all_jacks, socket_count, sockets }

// The ways to reason, from the easiest to the hardest.
pub type Technique =
  | last_place  // A row or a column has one cell left.
  | one_gap     // A call is traced except for one leg, which has to join its two ends.
  | one_middle  // A call is traced except for two legs, and only one socket can join them.
  | narrowing   // Several sockets could join the two legs, but the others can be crossed out.

// What a step is drawn from. A call is named by its place in the notebook.
pub type Source = call(index: Size) | jack(Jack)

pub type Step {
  pub readonly source: Source,
  pub readonly technique: Technique,
  pub readonly marks: List<Mark>,
}
  // No cell comes up twice, since a player who wrote a mark twice would rub it out.
  claim every later in 0..@marks.size {
    every earlier in 0..later { @marks[earlier].cord != @marks[later].cord }
  }

pub fn Step.write_on(self, edit sheet: Sheet) {
  claim every cord: Cord {
    if sheet.sign_at(cord) is some(sign) {
      old sheet.sign_at(cord) == sign or @marks.has(Mark { cord, sign })
    }
  }

  // A true step on a sheet without mistakes is written in full, and costs the player no mark.
  claim every wiring: Wiring {
    if (old sheet).is_true_of(wiring) and every mark in @marks { mark.is_true_of(wiring) } {
      every mark: Mark {
        sheet.has(mark) == ((old sheet).has(mark) or @marks.has(mark))
      }
    }
  }

  for mark in @marks { sheet.write(mark) }
}

// This is what each search below promises. A step that it finds is true, and adds to the sheet. If
// it finds none, its source is used up. And a source can't be used up, on this sheet or a later
// one, until the step's marks are known.
pub spec fn is_fair(
  found: Step?,
  sheet: Sheet,
  wiring: Wiring,
  is_used_up: fn(Sheet) -> Bool,
) -> Bool {
  step = found else return is_used_up(sheet)
  (every mark in step.marks { mark.is_true_of(wiring) })
    and (any mark in step.marks { not sheet.knows(mark) })
    and every later: Sheet {
      if is_ahead_of(later, sheet, wiring) and is_used_up(later) {
        every mark in step.marks { later.knows(mark) }
      }
    }
}

// The step takes no guess: its marks follow from the sheet and the one call that it names, or from
// the sheet alone.
pub spec fn Step.follows_from(self, sheet: Sheet, calls: [Call]) -> Bool {
  match @source {
    :call(index) => index < calls.size and every wiring: Wiring {
      if sheet.is_true_of(wiring) and wiring.fits(calls[index]) { @is_true_of(wiring) }
    }
    :jack(_) => every wiring: Wiring {
      if sheet.is_true_of(wiring) { @is_true_of(wiring) }
    }
  }
}

spec fn Step.is_true_of(self, wiring: Wiring) -> Bool {
  every mark in @marks { mark.is_true_of(wiring) }
}

// A hint is worded from the step's source and technique, so those have to describe the sheet.
pub spec fn Step.is_as_described(self, sheet: Sheet, calls: [Call]) -> Bool {
  match @source {
    :call(index) => index < calls.size and @suits_gap(trace(sheet, calls[index]).gap())
    :jack(jack) => @ticks_last_cell(sheet, jack)
  }
}

spec fn Step.suits_gap(self, gap: Size) -> Bool {
  match @technique {
    :last_place => false
    :one_gap => gap == 1
    :one_middle | :narrowing => gap == 2
  }
}

spec fn Step.ticks_last_cell(self, sheet: Sheet, jack: Jack) -> Bool {
  @technique == :last_place and @marks.size == 1 and @marks[0].sign == :tick and every end: Socket {
    sheet.allows(jack.cord_to(end)) == (jack.cord_to(end) == @marks[0].cord)
  }
}

// The easiest step that can be taken. Among equals, it's the one from the earliest call.
pub fn next_step(sheet: Sheet, calls: [Call]) -> Step? {
  claim if result is some(step) { step.follows_from(sheet, calls) }
  claim if result is some(step) { step.is_as_described(sheet, calls) }
  claim every wiring: Wiring {
    if sheet.is_true_of(wiring) and wiring.fits_all(calls) {
      is_fair(result, sheet, wiring, it => is_stuck(it, wiring, calls))
    }
  }

  var steps = all_jacks().filter_map(jack => step_from_jack(sheet, jack))
  for index, call in calls {
    invariant every step in steps { step.follows_from(sheet, calls) }
    invariant every step in steps { step.is_as_described(sheet, calls) }
    invariant every wiring: Wiring {
      if sheet.is_true_of(wiring) and wiring.fits_all(calls) {
        (not steps.is_empty() or is_stuck(sheet, wiring, calls[..index])) and every step in steps {
          is_fair(step, sheet, wiring, it => is_stuck(it, wiring, calls))
        }
      }
    }

    if step_from_call(sheet, call, index) is some(step) { steps.push(step) }
  }

  steps.min_by(step => Int(step.technique))
}

fn step_from_jack(sheet: Sheet, jack: Jack) -> Step? {
  claim if result is some(step) {
    step.source == :jack(jack) and step.ticks_last_cell(sheet, jack)
  }

  claim every wiring: Wiring {
    if sheet.is_true_of(wiring) {
      is_fair(result, sheet, wiring, it => is_jack_used_up(it, wiring, jack))
    }
  }

  prove every wiring: Wiring {
    if sheet.is_true_of(wiring) {
      sheet.allows(jack.cord_to(wiring.exit(jack.leg, jack.socket)))
    }
  }

  other_end = try only_socket(socket => sheet.allows(jack.cord_to(socket)))
  cord = jack.cord_to(other_end)
  if sheet.is_ticked(cord) { return none }
  Step { source: :jack(jack), technique: :last_place, marks: [Mark { cord, sign: :tick }] }
}

pub fn step_from_call(sheet: Sheet, call: Call, index: Size) -> Step? {
  claim if result is some(step) { step.source == :call(index) }
  claim if result is some(step) { step.suits_gap(trace(sheet, call).gap()) }
  claim every wiring: Wiring {
    if sheet.is_true_of(wiring) and wiring.fits(call) {
      is_fair(result, sheet, wiring, it => is_call_used_up(it, wiring, call))
    }
  }

  traced = trace(sheet, call)
  prove every wiring: Wiring {
    if sheet.is_true_of(wiring) and wiring.fits(call) { gap_decides(sheet, wiring, call, traced) }
  } by {
    only_the_gap_matters(sheet, wiring, call, traced)
  }

  match traced.gap() {
    1 => {
      cord = call.legs[traced.start].cord(traced.from, traced.to)
      Step { source: :call(index), technique: :one_gap, marks: [Mark { cord, sign: :tick }] }
    }
    2 => step_from_span(sheet, traced.span(call), :call(index))
    else => none
  }
}

fn step_from_span(sheet: Sheet, span: Span, source: Source) -> Step? {
  proved require sheet.follow(span.first, span.from) is none
  claim every wiring: Wiring {
    if sheet.is_true_of(wiring) and span.is_true_of(wiring) {
      is_fair(result, sheet, wiring, it => is_span_used_up(it, wiring, span))
    }
  }

  if only_socket(socket => span.can_pass(sheet, socket)) is some(middle) {
    (into, out_of) = (span.cord_into(middle), span.cord_out_of(middle))
    var marks: List<Mark> = [Mark { cord: into, sign: :tick }]

    // A call that crosses one panel twice running may use the same cord both times.
    if out_of != into { marks.push(Mark { cord: out_of, sign: :tick }) }
    return Step { source, technique: :one_middle, marks }
  }

  marks = dead_ends(sheet, span).map(cord => Mark { cord, sign: :cross })
  if marks.is_empty() { return none }
  Step { source, technique: :narrowing, marks }
}

// The cords that are still allowed, but touch a middle socket that the call can't pass through.
fn dead_ends(sheet: Sheet, span: Span) -> List<Cord> {
  claim every cord in result { sheet.allows(cord) and is_dead_end(sheet, span, cord) }
  claim every later in 0..result.size {
    every earlier in 0..later { result[earlier] != result[later] }
  }

  claim every middle: Socket {
    if result.is_empty() and not span.can_pass(sheet, middle) {
      not sheet.allows(span.cord_into(middle)) and not sheet.allows(span.cord_out_of(middle))
    }
  }

  var cords = List<Cord>()
  for middle in 1..=socket_count {
    if span.can_pass(sheet, middle) { continue }
    (into, out_of) = (span.cord_into(middle), span.cord_out_of(middle))
    if sheet.allows(into) and not cords.has(into) { cords.push(into) }
    if sheet.allows(out_of) and not cords.has(out_of) { cords.push(out_of) }
  }

  cords
}

// The socket that passes a test, if just one does.
fn only_socket(passes: pure fn(Socket) -> Bool) -> Socket? {
  first = try sockets.first_where(passes)
  if sockets.any(other => other != first and passes(other)) { none } else { first }
}
