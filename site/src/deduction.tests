import ./samples { blue, call, cross, green, red, tick }

const baker_call = call(2, [red, blue], 2)

// Red's line 2 can only reach sockets 1 to 3.
const half_crossed = [cross(:red, 2, 4), cross(:red, 2, 5), cross(:red, 2, 6)]

fn deduced(marks: [Mark], calls: [Call]) -> (Technique, List<Mark>)? {
  step = try next_step(Sheet.of(marks), calls)
  (step.technique, step.marks)
}

test "the one missing cord of a call is ticked, from either end" {
  expect deduced([tick(:red, 2, 3)], [baker_call]) == (:one_gap, [tick(:blue, 3, 2)])
  expect deduced([tick(:blue, 4, 2)], [baker_call]) == (:one_gap, [tick(:red, 2, 4)])
}

test "a backward call gives the cord the other way round" {
  expect deduced([], [call(1, [green.reversed()], 3)]) == (:one_gap, [tick(:green, 3, 1)])
}

test "the last cell of a column is ticked" {
  crosses = [1, 2, 3, 5, 6].map(input => cross(:blue, input, 1))
  expect deduced(crosses, []) == (:last_place, [tick(:blue, 4, 1)])
}

test "two legs are joined when only one socket suits both" {
  marks = half_crossed[..] + [tick(:blue, 1, 5), cross(:blue, 2, 2)]
  expect deduced(marks, [baker_call]) == (:one_middle, [tick(:red, 2, 3), tick(:blue, 3, 2)])
}

test "a socket that one leg can't reach is crossed out for the other" {
  expect deduced(half_crossed, [baker_call])
    == (:narrowing, [cross(:blue, 4, 2), cross(:blue, 5, 2), cross(:blue, 6, 2)])
}

test "a call that crosses a panel twice can't use one socket for two cords" {
  (technique, marks) = deduced([], [call(1, [red, red], 2)]) else panic("no step")
  expect technique == :narrowing
  expect Sheet.of(marks).marks() == [cross(:red, 1, 1), cross(:red, 1, 2), cross(:red, 2, 2)]
}

test "a call that's finished, or too open, gives nothing" {
  expect deduced([tick(:red, 2, 3), tick(:blue, 3, 2)], [baker_call]) is none
  expect deduced([], [baker_call, call(1, [red, blue, green], 1)]) is none
}

test "the easiest step comes first, and then the earliest call" {
  calls = [baker_call, call(1, [green], 6), call(2, [green], 4)]
  expect next_step(Sheet.of(half_crossed), calls)?.source == :call(1)
}
