import ./samples { blue, call, cross, green, red, tick }
import ./wiring { sockets }

const baker_call = call(2, [red, blue], 2)

test "a wrong number blames the cords that carried it, and no others" {
  sheet = Sheet.of([tick(:red, 2, 3), tick(:blue, 3, 5), tick(:green, 1, 1)])
  expect contradictions(sheet, [call(1, [green], 1), baker_call])
    == [Contradiction { trouble: :call(1), marks: [tick(:red, 2, 3), tick(:blue, 3, 5)] }]
}

test "a call is stopped by a cross on the one cord that it needs" {
  marks = [tick(:red, 2, 3), cross(:blue, 3, 2)]
  expect marks_against_call(Sheet.of(marks), baker_call) == marks
}

test "a call is stopped by another cord in the socket that it needs" {
  marks = [tick(:red, 2, 3), tick(:blue, 6, 2)]
  expect marks_against_call(Sheet.of(marks), baker_call) == marks
}

test "a call is stopped when every way between two panels is shut" {
  shut = [
    cross(:red, 2, 1), cross(:red, 2, 2), tick(:red, 5, 3), cross(:blue, 4, 2), tick(:blue, 5, 1),
  ]
  expect marks_against_call(Sheet.of(shut), baker_call) is none
  all_shut = shut[..] + [cross(:blue, 6, 2)]
  expect marks_against_call(Sheet.of(all_shut), baker_call) == all_shut
}

test "a column that's all crossed is a contradiction without any call" {
  marks = sockets.map(input => cross(:green, input, 4))
  jack = Jack { leg: green.reversed(), socket: 4 }
  expect contradictions(Sheet.of(marks), []) == [Contradiction { trouble: :jack(jack), marks }]
}

test "a blank sheet contradicts nothing" {
  expect contradictions(Sheet.blank(), [baker_call]).is_empty()
}
