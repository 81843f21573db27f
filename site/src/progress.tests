import ./samples { answer, cross, day, earlier_progress }
import ./sheet { Mark }

test "a sheet is read back as it was kept, and only for its own notebook" (
  marks: List<Mark>,
  edition: Edition,
  other: Edition,
) {
  var progress = Progress()
  progress.keep(edition, Sheet.of(marks))
  saved = json.decode<Progress>(json.encode(progress))
  expect saved.sheet(edition) == Sheet.of(marks)
  expect other == edition or saved.sheet(other) == Sheet.blank()
}

test "a record keeps the count as it stood when the notebook was first solved" {
  var progress = Progress()
  hints = each(0, 1, 12)
  for _ in 0..hints { progress.count_hint(day(1)) }
  progress.keep(day(1), answer(day(2)))
  expect progress.record(day(1)) == Record { hints }
  progress.keep(day(1), answer(day(1)))
  progress.keep(day(1), Sheet.blank())
  progress.count_hint(day(1))
  progress.keep(day(1), answer(day(1)))
  expect progress.record(day(1)) == Record { hints, is_solved: true }
  expect progress.record(day(2)) == Record { hints: 0 }
}

test "marks from before the logbook have no count, even once they're cleared" {
  (sheet, expected) = each(
    (answer(day(1)), Record { hints: none, is_solved: true }),
    (answer(day(2)), Record { hints: none }),
    (Sheet.of([cross(:red, 1, 1)]), Record { hints: none }),
    (Sheet.blank(), Record { hints: 0 }),
  )

  var progress = earlier_progress([(day(1), sheet)])
  expect progress.record(day(1)) == expected
  progress.keep(day(1), Sheet.blank())
  expect progress.record(day(1)) == expected
}

test "giving up rubs out an unsolved notebook's marks, and leaves a solved one as it is" {
  var progress = earlier_progress([(day(1), answer(day(1))), (day(2), answer(day(1)))])
  progress.keep(day(3), answer(day(3)))
  before = copy progress
  for number in [1, 3] { progress.give_up(day(number)) }
  expect progress == before
  progress.give_up(day(2))
  expect progress.is_given_up(day(2)) and progress.sheet(day(2)) == Sheet.blank()
  expect progress.last_open() == day(3)
}

test "giving up doesn't let a notebook that has had a hint, or may have, be solved unaided" {
  var progress = earlier_progress([(day(1), Sheet.of([cross(:red, 1, 1)]))])
  progress.count_hint(day(2))
  progress.keep(day(3), Sheet.of([cross(:red, 1, 1)]))
  for number in 1..=3 {
    progress.give_up(day(number))
    progress.keep(day(number), answer(day(number)))
  }

  expect progress.record(day(1)) == Record { hints: none, is_solved: true }
  expect progress.record(day(2)) == Record { hints: 1, is_solved: true }
  expect progress.record(day(3)).is_unaided()
}

test "a save names the notebooks that were given up under “given_up”" {
  progress = json.decode<Progress>(`{"records":{"day-1":{"hints":2}},"given_up":["day-1"]}`)
  expect progress.is_given_up(day(1)) and not progress.is_given_up(day(2))
}

test "a saved record has “hints” if they were counted, and “solved” if it is" {
  progress = json.decode<Progress>(
    `{"records":{"day-1":{"hints":2,"solved":true},"day-2":{"solved":true},"day-3":{"hints":1}}}`
  )
  expect progress.record(day(1)) == Record { hints: 2, is_solved: true }
  expect progress.record(day(2)) == Record { hints: none, is_solved: true }
  expect progress.record(day(3)) == Record { hints: 1 }
}
