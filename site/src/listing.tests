import json
import ./checks { Checks }
import ./play { Play }
import ./samples { Grids, answer, cross, day, earlier_progress, sheet_of, solved_save, tick }

fn solved_by_day(numbers: [Int]) -> Progress {
  json.try_decode<Progress>(solved_save(numbers)) else panic("a bad sample")
}

test "a shift lists its own begun and solved notebooks, each in number order" {
  var progress = Progress()
  for number in [9999, 10, 2] { progress.keep(day(number), answer(day(number))) }
  progress.keep(day(10), Sheet.blank())
  progress.keep(day(100), Sheet.of([tick(:red, 1, 1), tick(:green, 2, 2), cross(:blue, 1, 1)]))
  progress.keep(day(20), Sheet.of([cross(:blue, 1, 1)]))
  progress.keep(day(7), Sheet.blank())
  progress.keep(day(1), answer(day(2)))
  progress.count_hint(day(3))
  progress.count_hint(Edition { shift: :night, number: 5 })
  found = listing(progress, :day)
  expect found.begun.map(it => "{it.number}: {it.cords}") == ["1: 18", "3: 0", "20: 0", "100: 2"]
  expect found.solved.map(it => it.number) == [2, 10, 9999]
  expect listing(progress, :evening) == Listing {}
}

test "a full sheet from before the logbook is listed once it's been checked" {
  var progress = earlier_progress([
    (day(1), answer(day(1))),
    (day(2), answer(day(1))),
    (day(3), Sheet.of([tick(:red, 1, 1)])),
    (day(4), Sheet.blank()),
  ])
  expect progress.awaiting_check(9) == [day(1), day(2)] and listing(progress, :day).unchecked == 2
  expect progress.awaiting_check(1) == [day(1)] and next_unsolved(progress, day(9999)) is none
  var checks = Checks()
  for edition in progress.awaiting_check(9) { progress.check(edition, edit checks) }
  progress = progress.with_checks(checks)
  expect next_unsolved(progress, day(9999)) == day(2)
  expect listing(progress, :day) == Listing {
    begun: [
      Entry { number: 2, record: Record { hints: none }, cords: 18 },
      Entry { number: 3, record: Record { hints: none }, cords: 1 },
    ],
    solved: [Entry { number: 1, record: Record { hints: none, is_solved: true }, cords: 18 }],
  }
}

test "a full sheet is checked again if an older version has changed it" {
  var checks = Checks()
  for (sheet, is_solved) in [(day(2), false), (day(1), true), (day(3), false)] {
    progress = earlier_progress([(day(1), answer(sheet))])
    expect progress.with_checks(checks).awaits_check(day(1))
    progress.check(day(1), edit checks)
    expect listing(progress.with_checks(checks), :day).unchecked == 0
    expect progress.with_checks(checks).record(day(1)) == Record { hints: none, is_solved }
  }
}

test "a notebook that's given up isn't listed until it gets a mark or a hint" {
  var progress = earlier_progress([(day(1), Sheet.of([tick(:red, 1, 1)]))])
  var checks = Checks()
  progress.count_hint(day(2))
  for edition in [day(1), day(2)] {
    progress.give_up(edition)
    progress.note_open(edition)
    progress.check(edition, edit checks)
    progress = progress.with_checks(checks)
    progress.keep(edition, Sheet.blank())
  }

  expect listing(progress, :day) == Listing {}
  progress.keep(day(1), Sheet.of([cross(:red, 2, 2)]))
  progress.count_hint(day(2))
  expect listing(progress, :day).begun == [
    Entry { number: 1, record: Record { hints: none }, cords: 0 },
    Entry { number: 2, record: Record { hints: 2 }, cords: 0 },
  ]
}

test "the next unsolved notebook is found by going on, and round from the last to the first" {
  progress = solved_by_day([1, 2, 3, 5, 9999])
  expect next_unsolved(progress, day(1)) == day(4) and next_unsolved(progress, day(5)) == day(6)
  expect next_unsolved(progress, day(9999)) == day(4)
  expect next_unsolved(progress, Edition { shift: :night, number: 9999 })
    == Edition { shift: :night, number: 1 }
}

test "the last unsolved notebook is found from the one after it, and then there's none" {
  all = List.filled_by(9999, it => it + 1)
  expect next_unsolved(solved_by_day(all.filter(it => it != 499)), day(500)) == day(499)
  expect next_unsolved(solved_by_day(all), day(500)) is none
}

// Single ticks add nothing here, so they're left out to draw more wins.
type Drawn = Grids where it != :one_tick and it != :clashing_tick
type Step = write(Drawn) | undo | redo | hint | hear_other_tab | open(Bool) | check | give_up
type Steps = List<(Bool, Step)> where it.size <= 24

// All that has happened to a notebook, from which README.md's rules give its line in the logbook.
data Story {
  is_earlier: Bool,
  hints: Int = 0,
  hints_when_solved: Int? = none,
  is_given_up: Bool = false,
}

fn Story.line(self, number: Int, sheet: Sheet) -> Text? {
  if @hints_when_solved is some(count) {
    return "{number} solved, {if @is_earlier { "?" } else { "{count}" }}"
  }

  if @is_given_up { return none }
  if not @is_earlier and @hints == 0 and sheet.marks().is_empty() { return none }
  cords = sheet.marks().count(mark => mark.sign == :tick)
  "{number} begun with {cords}, {if @is_earlier { "?" } else { "{@hints}" }}"
}

fn lines_of(found: Listing) -> List<Text> {
  begun = found.begun.map(it => ("{it.number} begun with {it.cords}", it.record.hints))
  solved = found.solved.map(it => ("{it.number} solved", it.record.hints))
  (begun + solved).map(((start, hints)) => "{start}, {hints.map(it => "{it}") else "?"}")
}

test "two tabs that may miss each other's saves keep the logbook that a plain model does" (
  earlier: Drawn,
  steps: Steps,
) {
  set_time_limit(2m)
  answers = [answer(day(1)).marks(), answer(day(2)).marks()]
  var progress = earlier_progress([(day(1), sheet_of(earlier, 1))])
  var checks = Checks()
  var tabs = [Play.resume(day(1), progress), Play.resume(day(1), progress)]
  var stories = [
    Story {
      is_earlier: earlier != :blank,
      hints_when_solved: if earlier == :right { 0 } else { none },
    },
    Story { is_earlier: false },
  ]

  for (is_second, step) in steps {
    edit tab = tabs[if is_second { 1 } else { 0 }]
    (edition, at) = (copy tab.edition, tab.edition.number - 1)
    match step {
      :write(grids) => {
        tab.make_move(sheet_of(grids, edition.number))
        tab.keep_in(edit progress)
      }
      :undo => if tab.undo() { tab.keep_in(edit progress) }
      :redo => if tab.redo() { tab.keep_in(edit progress) }
      :hint => {
        progress.count_hint(edition)
        stories[at].hints += 1
      }
      :hear_other_tab => _ = tab.catch_up(progress)
      :open(is_other) => tab = Play.resume(day(if is_other { 2 } else { 1 }), progress)
      :check => progress.check(edition, edit checks)
      :give_up => {
        progress.give_up(edition)
        stories[at].is_given_up = stories[at].hints_when_solved is none
        if stories[at].is_given_up { expect progress.sheet(edition).marks().is_empty() }
      }
    }

    if step == :hint or not progress.sheet(edition).marks().is_empty() {
      stories[at].is_given_up = false
    }

    ticked = progress.sheet(edition).marks().filter(mark => mark.sign == :tick)
    if ticked == answers[at] and stories[at].hints_when_solved is none {
      stories[at].hints_when_solved = stories[at].hints
    }
  }

  progress = json.decode<Progress>(json.encode(progress))
  progress.check(day(1), edit checks)
  progress = progress.with_checks(checks)
  lines = [0, 1].filter_map(at => stories[at].line(at + 1, progress.sheet(day(at + 1))))
  expect lines_of(listing(progress, :day)) == lines.sorted_by(line => line.contains("solved"))
  expect listing(progress, :day).unaided_count() == lines.count(line => line.ends_with("solved, 0"))
}
