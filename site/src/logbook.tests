import test_tabs { css, open_tab, role }
import ./playing {
  cell, chosen_call, click_cells, empty_leaf, first_answer, follow_hint, message, open_leaf,
  open_notebook, open_on_phone, open_with_save, read_logbook, seal, ticks,
}
import ./samples { answer, answer_cells, day, earlier_save, solved_save, tick }
import ./sheet { Sheet }

with test_tabs

test "a notebook is begun by a mark, and not by being opened" {
  tab = open_tab("/")
  for label in ["Next notebook", "Previous notebook", "Logbook"] { tab.click(label) }
  expect open_leaf(tab) == empty_leaf
  expect tab.has_text(css(".logbook"), "Nothing is logged for the day shift yet.")
  tab.click("Close the logbook")
  click_cells(tab, ["red-6-4", "red-1-1"])
  expect read_logbook(tab) == ["0 solved, 0 unaided, 1 begun", "No. 1, 2 of 18 cords, no hints"]
  tab.click("Clear the grids")
  expect read_logbook(tab) == empty_leaf
}

test "hints begin a notebook, and are in its record once it's solved" {
  set_time_limit(2m)
  tab = open_tab("/")
  for label in ["Hint", "Explain", "Write it in", "Undo", "Hint", "Close the hint"] {
    tab.click(label)
  }

  tab.reload()
  expect read_logbook(tab) == ["0 solved, 0 unaided, 1 begun", "No. 1, 0 of 18 cords, 2 hints"]
  click_cells(tab, first_answer)
  expect message(tab).ends_with("solved with 2 hints.")
  expect read_logbook(tab) == ["1 solved, 0 unaided, 0 begun", "No. 1, Solved, with 2 hints"]
}

test "a notebook that was solved unaided stays so, however it's played again" {
  set_time_limit(2m)
  unaided: List<Text> = ["1 solved, 1 unaided, 0 begun", "No. 1, Solved, unaided"]
  tab = open_tab("/")
  click_cells(tab, first_answer)
  for label in ["Undo", "Clear the grids", "Hint"] { tab.click(label) }
  tab.reload()
  expect ticks(tab).is_empty() and seal(tab) == "Solved unaided" and read_logbook(tab) == unaided
  while not tab.is_disabled("Hint") { follow_hint(tab) }
  expect message(tab).ends_with("solved unaided.") and read_logbook(tab) == unaided
}

test "two tabs share one count, and an open logbook keeps up with the other tab" {
  set_time_limit(2m)
  (first, second) = (open_tab("/"), open_tab("/"))
  first.click("Hint")
  second.click("Hint")
  second.click("Logbook")
  click_cells(first, first_answer)
  expect read_logbook(first) == ["1 solved, 0 unaided, 0 begun", "No. 1, Solved, with 2 hints"]
  expect open_leaf(second) == read_logbook(first)
}

test "the begun come before the solved, and Play skips the solved while the arrows don't" {
  set_time_limit(2m)
  tab = open_with_save(solved_save([3, 2]), "/?shift=day&notebook=9999")
  click_cells(tab, answer_cells(day(9999)))
  tab.click("Play No. 1")
  click_cells(tab, first_answer)
  tab.click("Play No. 4")
  tab.right_click(cell("red-1-1"))
  for number in [9999, 1] {
    for label in ["Logbook", "Open Day {number}"] { tab.click(label) }
    expect open_notebook(tab) == "Day No. {number}" and tab.count(role(:dialog)) == 0
    expect tab.is_visible("Play No. 4")
  }

  tab.click("Next notebook")
  expect open_notebook(tab) == "Day No. 2"
  expect read_logbook(tab) == [
    "4 solved, 4 unaided, 1 begun", "No. 4, 0 of 18 cords, no hints", "No. 1, Solved, unaided",
    "No. 2, Solved, unaided", "No. 3, Solved, unaided", "No. 9999, Solved, unaided",
  ]
}

test "games from before the logbook are listed for good, and never as unaided" {
  set_time_limit(2m)
  night = Edition { shift: :night, number: 12 }
  begun = Sheet.of([tick(:red, 1, 2), tick(:green, 6, 5)])
  tab = open_with_save(earlier_save([(day(1), answer(day(1))), (night, begun)]))
  solved: List<Text> = ["1 solved, 0 unaided, 0 begun", "No. 1, Solved, hints not recorded"]
  expect read_logbook(tab) == solved
  tab.click("Clear the grids")
  tab.reload()
  expect read_logbook(tab) == solved

  for target in ["Logbook", role(:tab, "Night")] { tab.click(target) }
  expect open_leaf(tab)
    == ["0 solved, 0 unaided, 1 begun", "No. 12, 2 of 18 cords, hints not recorded"]
  for label in ["Open Night 12", "Clear the grids"] { tab.click(label) }
  tab.reload()
  expect read_logbook(tab)[1..] == ["No. 12, 0 of 18 cords, hints not recorded"]
  click_cells(tab, answer_cells(night))
  expect read_logbook(tab) == ["1 solved, 0 unaided, 0 begun", "No. 12, Solved, hints not recorded"]
}

test "the logbook opens at the current shift, and neither it nor the game's keys change anything" {
  tab = open_tab("/?shift=evening&notebook=1")
  tab.click(cell("red-1-1"))
  saved = tab.stored(:local, "progress")
  for _ in 0..2 {
    tab.click("Logbook")
    expect tab.texts(css("[role=tab][aria-selected=true]")) == ["Evening"]
    for key in ["h", "j", "p", "ctrl+z", "?"] { tab.press(key) }
    tab.click(role(:tab, "Night"))
    expect open_leaf(tab) == empty_leaf and tab.count(role(:dialog)) == 1
    tab.press("escape")
  }

  expect open_notebook(tab) == "Evening No. 1" and chosen_call(tab) == "1."
  expect ticks(tab) == ["red-1-1"] and tab.is_visible("Right-click to cross.")
  expect tab.stored(:local, "progress") == saved and not message(tab).starts_with("Hint.")
}

test "the box opens the viewed shift's notebook, and refuses all but a whole number from 1 to 9999" {
  refusal = "Enter a whole number from 1 to 9999."
  tab = open_tab("/")
  tab.click("Logbook")
  tab.press("h")
  tab.click(role(:tab, "Night"))
  expect not tab.is_visible(refusal)
  for typed in ["0", "10000", "2.5", "abc", "", "-3", "1e3", "5 6", "99999999999999999999"] {
    tab.type("Open Night No.", typed)
    tab.click("Open")
    expect tab.is_visible(refusal)
      and tab.address() == "/"
      and tab.stored(:local, "progress") is none
  }

  expect open_notebook(tab) == "Day No. 1" and message(tab).starts_with("Call 1.")
  (typed, number) = each(("500", 500), ("1", 1), (" 9999 ", 9999))
  tab.type("Open Night No.", typed)
  expect not tab.is_visible(refusal)
  tab.press("enter")
  expect open_notebook(tab) == "Night No. {number}" and tab.count(role(:dialog)) == 0
  expect tab.address() == "/?shift=night&notebook={number}" and read_logbook(tab) == empty_leaf
  tab.click("Day")
  expect read_logbook(tab) == empty_leaf
}

test "the game's keys do nothing from a notice that's above the logbook" {
  tab = open_tab("/")
  click_cells(tab, ["red-1-1", "red-1-2"])
  tab.click("Logbook")
  tab.press_in(css(".toast button"), "h")
  expect open_leaf(tab)[1..] == ["No. 1, 1 of 18 cords, no hints"]
}

test "the keys reach every row of a long list" {
  set_time_limit(2m)
  tab = open_with_save(
    solved_save(List.filled_by(3000, it => it + 1)),
    "/?shift=evening&notebook=1",
  )
  tab.resize(1280, 720)
  tab.press_in("Logbook", "enter")
  tab.press_in(role(:tab, "Evening"), "left")
  expect tab.texts(css(".totals dd")) == ["3,000", "3,000", "0"]
  while tab.count(css(".row-link:focus")) == 0 { tab.press("tab") }
  for _ in 0..79 { tab.press("tab") }
  tab.press("enter")
  expect open_notebook(tab) == "Day No. 80" and tab.is_focused("Logbook")
}

test "on a phone the logbook fits, and a tap opens a notebook" {
  (width, height) = each((340, 600), (740, 340))
  tab = open_on_phone(width, height)
  tab.store(:local, "progress", earlier_save([
    (day(9998), answer(day(1))), (day(9999), answer(day(9999))),
  ]))
  tab.tap("Logbook")
  box = tab.bounding_box(css(".logbook"))
  expect box.x >= 0.0 and box.x + box.width <= F64(width) and box.y + box.height <= F64(height)
  expect not tab.overflows_horizontally(css(".logbook"))
    and not tab.overflows_horizontally(css(".entries"))
  tab.tap("Open Day 9999")
  expect seal(tab) is not none and not tab.overflows_horizontally(css("html"))
}

test "a click anywhere on a row opens its notebook" {
  tab = open_with_save(solved_save([7, 8, 9]))
  tab.click("Logbook")
  tab.point_at(css(".entries tr:has([aria-label='Open Day 8'])"), 400.0, 10.0)
  tab.pointer_down()
  tab.pointer_up()
  expect open_notebook(tab) == "Day No. 8"
}
