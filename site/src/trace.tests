import ./samples { blue, call, cord, cross, green, red, tick }

const long_call = call(2, [red, blue.reversed(), green], 6)

test "with nothing ticked, the whole call is a gap" {
  traced = trace(Sheet.of([cross(:red, 2, 1)]), long_call)
  expect traced == Trace { hops: [], start: 0, from: 2, end: 3, to: 6 }
}

test "a call is traced from both ends" {
  traced = trace(Sheet.of([tick(:red, 2, 3), tick(:green, 1, 6)]), long_call)
  expect (traced.start, traced.from, traced.end, traced.to) == (1, 3, 2, 1)
  expect traced.hops.map(hop => (hop.index, hop.from, hop.to)) == [(0, 2, 3), (2, 1, 6)]
}

test "a backward leg is followed from its output to its input" {
  traced = trace(Sheet.of([tick(:red, 2, 3), tick(:blue, 1, 3), tick(:green, 1, 6)]), long_call)
  expect traced.is_connected()
  expect traced.hops[1] == Hop { index: 1, from: 3, to: 1, cord: cord(:blue, 1, 3) }
}

test "a trace that gets through to someone else isn't connected" {
  traced = trace(Sheet.of([tick(:red, 2, 3), tick(:blue, 1, 3), tick(:green, 1, 5)]), long_call)
  expect traced.gap() == 0 and traced.from == 5 and not traced.is_connected()
}

test "a cord in the middle of the gap isn't reached" {
  expect trace(Sheet.of([tick(:blue, 1, 3)]), long_call).gap() == 3
}
