// Follows a call along the ticked cords: onward from its line, and back from whoever it rang.
import ./sheet { Sheet }
import ./stuck { is_known_outside }
import ./wiring { Call, Cord, Leg, Socket, Wiring, sockets }

// A leg that has been traced. `index` is its place in the call.
pub data Hop { index: Size, from: Socket, to: Socket, cord: Cord }

// The legs in `start..end` are the gap, which the call enters at `from` and has to leave at `to`.
// If the trace gets right through, the gap is empty and `from` is who it rings.
pub data Trace { hops: List<Hop>, start: Size, from: Socket, end: Size, to: Socket }
  where start <= end

pub fn Trace.gap(self) -> Size { @end - @start }

pub fn Trace.is_connected(self) -> Bool { @gap() == 0 and @from == @to }

pub fn Trace.is_in_gap(self, index: Size) -> Bool { @start <= index < @end }

// The trace uses only ticked cords, and if those are right, the real call goes where it does.
pub spec fn Trace.is_faithful(self, sheet: Sheet, call: Call) -> Bool {
  @end <= call.legs.size and @hops.all(hop => sheet.is_ticked(hop.cord)) and every wiring: Wiring {
    if @hops.all(hop => wiring.has(hop.cord)) {
      wiring.socket_after(call.line, call.legs, @start) == @from
        and if wiring.fits(call) { wiring.socket_after(call.line, call.legs, @end) == @to }
    }
  }
}

// The hops are in the order that the drawing joins them up: leg by leg from the line to the gap,
// and then leg by leg from the subscriber back to it. Each begins where the one before it ended.
pub spec fn Trace.is_unbroken(self, call: Call) -> Bool {
  count = @hops.size
  @end <= call.legs.size
    and count == @start + call.legs.size - @end
    and @from == (if @start == 0 { call.line } else { @hops[@start - 1].to })
    and @to == (if count == @start { call.rings } else { @hops[count - 1].from })
    and every at, hop in @hops {
      hop.is_on_its_leg(call)
        and if at < @start {
          hop.index == at and hop.from == (if at == 0 { call.line } else { @hops[at - 1].to })
        } else {
          hop.index == call.legs.size - 1 - (at - @start)
            and hop.to == (if at == @start { call.rings } else { @hops[at - 1].from })
        }
    }
}

spec fn Hop.is_on_its_leg(self, call: Call) -> Bool {
  @index < call.legs.size and @cord == call.legs[@index].cord(@from, @to)
}

// On a sheet without mistakes, every cord that the call uses outside the gap is ticked.
pub spec fn Trace.is_known_outside_gap(self, sheet: Sheet, call: Call) -> Bool {
  every wiring: Wiring {
    if sheet.is_true_of(wiring) and wiring.fits(call) {
      is_known_outside(sheet, wiring, call, @start, @end)
    }
  }
}

pub fn trace(sheet: Sheet, call: Call) -> Trace {
  claim result.is_faithful(sheet, call) and result.is_known_outside_gap(sheet, call)
  claim result.is_unbroken(call)

  // No call is said to get through unless the ticks really take it to the right person.
  claim every wiring: Wiring {
    if result.is_connected() and sheet.is_true_of(wiring) { wiring.fits(call) }
  }

  // It goes as far as the known cords allow, from both ends.
  claim if result.gap() == 0 { result.start == call.legs.size and result.to == call.rings }
  claim if result.gap() >= 1 { sheet.follow(call.legs[result.start], result.from) is none }
  claim if result.gap() >= 2 {
    sheet.follow(call.legs[result.end - 1].reversed(), result.to) is none
  }

  var traced = Trace { hops: [], start: 0, from: call.line, end: call.legs.size, to: call.rings }
  while traced.gap() > 0 {
    invariant traced.end == call.legs.size and traced.to == call.rings
    invariant traced.is_faithful(sheet, call) and traced.is_known_outside_gap(sheet, call)
    invariant traced.is_unbroken(call)

    (index, from) = (traced.start, traced.from)
    to = sheet.follow(call.legs[index], from) else break
    traced.hops.push(Hop { index, from, to, cord: call.legs[index].cord(from, to) })
    (traced.start, traced.from) = (index + 1, to)
  }

  // The leg where the first trace stopped stays in the gap, so the two never pass each other.
  while traced.gap() > 1 {
    (index, to) = (traced.end - 1, traced.to)
    from = sheet.follow(call.legs[index].reversed(), to) else break
    traced.hops.push(Hop { index, from, to, cord: call.legs[index].cord(from, to) })
    (traced.end, traced.to) = (index, from)
  }

  traced
}

// A gap of two legs. The call has to pass from one to the other at some middle socket.
pub data Span { from: Socket, first: Leg, second: Leg, to: Socket }

pub fn Trace.span(self, call: Call) -> Span {
  require @gap() == 2 and @end <= call.legs.size

  Span { from: @from, first: call.legs[@start], second: call.legs[@start + 1], to: @to }
}

pub spec fn Span.is_true_of(self, wiring: Wiring) -> Bool {
  wiring.exit(@second, wiring.exit(@first, @from)) == @to
}

pub fn Span.cord_into(self, middle: Socket) -> Cord { @first.cord(@from, middle) }

pub fn Span.cord_out_of(self, middle: Socket) -> Cord { @second.cord(middle, @to) }

// The two cords can clash with each other when the call crosses the same panel twice running.
pub fn Span.can_pass(self, sheet: Sheet, middle: Socket) -> Bool {
  claim result
    == (sheet.allows(@first.cord(@from, middle))
      and sheet.allows(@second.cord(middle, @to))
      and not @first.cord(@from, middle).clashes_with(@second.cord(middle, @to)))

  // A sheet without mistakes never shuts the way that the call really goes.
  claim every wiring: Wiring {
    if sheet.is_true_of(wiring) and @is_true_of(wiring) and wiring.exit(@first, @from) == middle {
      result
    }
  }

  (into, out_of) = (@cord_into(middle), @cord_out_of(middle))
  sheet.allows(into) and sheet.allows(out_of) and not into.clashes_with(out_of)
}

pub fn Span.middles(self, sheet: Sheet) -> List<Socket> {
  claim every middle: Socket { result.has(middle) == @can_pass(sheet, middle) }

  sockets.filter(middle => @can_pass(sheet, middle))
}
