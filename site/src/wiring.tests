import ./samples { blue, call, cord, green, red, sample_wiring }

test "the order of the panels matters" {
  expect sample_wiring().place_call(2, [red, blue]).rings == 6
  expect sample_wiring().place_call(2, [blue, red]).rings == 2
}

test "a call can cross a panel twice, or backward" {
  expect sample_wiring().place_call(1, [blue, blue]).rings == 6
  expect sample_wiring().place_call(1, [blue.reversed()]).rings == 2
  expect sample_wiring().place_call(4, [green, red.reversed(), green]).rings == 4
}

test "going back through a panel undoes going through it" (leg: Leg, line: Socket) {
  expect sample_wiring().fits(call(line, [leg, leg.reversed()], line))
}

test "two inputs can't share an output" {
  expect Wiring.of([[1, 2, 3, 4, 5, 6], [1, 2, 3, 4, 5, 5], [1, 2, 3, 4, 5, 6]]) is none
}

test "cords clash only if they share one socket of one panel" {
  expect cord(:red, 1, 2).clashes_with(cord(:red, 1, 3))
  expect cord(:red, 1, 2).clashes_with(cord(:red, 4, 2))
  expect not cord(:red, 1, 2).clashes_with(cord(:red, 1, 2))
  expect not cord(:red, 1, 2).clashes_with(cord(:red, 2, 1))
  expect not cord(:red, 1, 2).clashes_with(cord(:blue, 1, 3))
}
