import json
import ./samples { answer, cross, day, earlier_progress, solved_save, tick }

fn solved_by_day(numbers: [Int]) -> Progress {
  json.try_decode<Progress>(solved_save(numbers)) else panic("a bad sample")
}

test "a shift lists its own begun and solved notebooks, each in number order" {
  var progress = Progress()
  for number in [9999, 10, 2] { progress.keep(day(number), answer(day(number))) }
  progress.keep(day(10), Sheet.blank())
  progress.keep(day(100), Sheet.of([tick(:red, 1, 1), tick(:green, 2, 2), cross(:blue, 1, 1)]))
  progress.keep(day(20), Sheet.of([cross(:blue, 1, 1)]))
  progress.keep(day(7), Sheet.blank())
  progress.keep(day(1), answer(day(2)))
  progress.count_hint(day(3))
  progress.count_hint(Edition { shift: :night, number: 5 })
  found = listing(progress, :day)
  expect found.begun.map(it => "{it.number}: {it.cords}") == ["1: 18", "3: 0", "20: 0", "100: 2"]
  expect found.solved.map(it => it.number) == [2, 10, 9999]
  expect listing(progress, :evening) == Listing {}
}

test "a full sheet from before the logbook is listed once it's been checked" {
  var progress = earlier_progress([
    (day(1), answer(day(1))),
    (day(2), answer(day(1))),
    (day(3), Sheet.of([tick(:red, 1, 1)])),
    (day(4), Sheet.blank()),
  ])
  expect progress.awaiting_check(9) == [day(1), day(2)] and listing(progress, :day).unchecked == 2
  expect progress.awaiting_check(1) == [day(1)] and next_unsolved(progress, day(9999)) is none
  for edition in progress.awaiting_check(9) { progress.check(edition) }
  expect next_unsolved(progress, day(9999)) == day(2)
  expect listing(progress, :day) == Listing {
    begun: [
      Entry { number: 2, record: Record { hints: none }, cords: 18 },
      Entry { number: 3, record: Record { hints: none }, cords: 1 },
    ],
    solved: [Entry { number: 1, record: Record { hints: none, is_solved: true }, cords: 18 }],
  }
}

test "the next unsolved notebook is found by going on, and round from the last to the first" {
  progress = solved_by_day([1, 2, 3, 5, 9999])
  expect next_unsolved(progress, day(1)) == day(4) and next_unsolved(progress, day(5)) == day(6)
  expect next_unsolved(progress, day(9999)) == day(4)
  expect next_unsolved(progress, Edition { shift: :night, number: 9999 })
    == Edition { shift: :night, number: 1 }
}

test "the last unsolved notebook is found from the one after it, and then there's none" {
  all = List.filled_by(9999, it => it + 1)
  expect next_unsolved(solved_by_day(all.filter(it => it != 499)), day(500)) == day(499)
  expect next_unsolved(solved_by_day(all), day(500)) is none
}
