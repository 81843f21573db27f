import ./samples { cord, cross, red, sample_wiring, tick }

test "a ticked cord can be followed from either end" {
  sheet = Sheet.of([tick(:red, 2, 5), cross(:red, 1, 1)])
  expect sheet.follow(red, 2) == 5 and sheet.follow(red.reversed(), 5) == 2
  expect sheet.follow(red, 5) is none and sheet.follow(red, 1) is none
}

test "a tick rules out the rest of its row and column, in its own panel" {
  sheet = Sheet.of([tick(:red, 2, 5)])
  expect sheet.obstacle(cord(:red, 2, 1)) == tick(:red, 2, 5)
  expect sheet.obstacle(cord(:red, 3, 5)) == tick(:red, 2, 5)
  expect all_cords().count(each => not sheet.allows(each)) == 10
}

test "a tick unplugs the cords in its way, and leaves the crosses" {
  sheet = Sheet.of([tick(:red, 1, 2), tick(:red, 3, 4), cross(:red, 1, 6), tick(:red, 1, 4)])
  expect sheet.marks() == [tick(:red, 1, 4), cross(:red, 1, 6)]
}

test "a sheet is rebuilt exactly from its marks" (marks: List<Mark>) {
  sheet = Sheet.of(marks)
  expect Sheet.of(sheet.marks()) == sheet
}

test "a sheet is full with eighteen cords, and not with seventeen" {
  cords = all_cords().filter(each => sample_wiring().has(each))
  var sheet = Sheet.of(cords.map(each => Mark { cord: each, sign: :tick }))
  expect sheet.is_full()
  sheet.erase(cord(:green, 6, 5))
  expect not sheet.is_full()
  expect Panel.all.map(panel => sheet.cord_count(panel)) == [6, 6, 5]
}
