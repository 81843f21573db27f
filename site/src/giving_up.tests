// Page tests of the logbook's “Give up”.
import test_tabs { css, open_tab, role }
import ./playing {
  cell, click_cells, crosses, empty_leaf, first_answer, give_up_notebook, message, miss_save,
  open_leaf, open_notebook, open_on_phone, open_unheard_pair, open_with_save, read_logbook, ticks,
}
import ./samples { answer, day, earlier_save, tick }
import ./sheet { Sheet }

with test_tabs

test "giving up one notebook leaves the logbook open, and the game as it was" {
  tab = open_tab("/")
  for target in [cell("red-6-4"), "Next notebook"] { tab.click(target) }
  tab.right_click(cell("red-1-1"))
  tab.click("Logbook")
  give_up_notebook(tab, "Day 1")
  expect open_leaf(tab) == ["0 solved, 0 unaided, 1 begun", "No. 2, 0 of 18 cords, no hints"]
  expect tab.is_focused("Give up Day 2")
  tab.click("Close the logbook")
  expect open_notebook(tab) == "Day No. 2" and crosses(tab) == ["red-1-1"]
  tab.click("Undo")
  expect crosses(tab).is_empty()
  tab.click("Previous notebook")
  expect open_notebook(tab) == "Day No. 1" and ticks(tab).is_empty()
}

test "declining to give up, or pressing Escape, changes nothing" {
  tab = open_tab("/")
  for target in [cell("red-6-4"), "Logbook"] { tab.click(target) }
  saved = tab.stored(:local, "progress")
  for is_escaped in [false, true] {
    tab.click("Give up Day 1")
    expect tab.is_visible("Give up Day 1?") and tab.is_visible("Its marks will be rubbed out.")
    if is_escaped { tab.press("escape") } else { tab.click("Keep it") }
    expect not tab.is_visible("Give up Day 1?") and tab.is_focused("Give up Day 1")
    expect open_leaf(tab)[1..] == ["No. 1, 1 of 18 cords, no hints"]
  }

  tab.reload()
  expect ticks(tab) == ["red-6-4"] and tab.stored(:local, "progress") == saved
}

test "the open notebook can be given up, and is listed again only once it's played" {
  tab = open_tab("/")
  for target in [cell("red-6-4"), cell("blue-1-6"), "Undo", "Logbook"] { tab.click(target) }
  give_up_notebook(tab, "Day 1")
  tab.click("Close the logbook")
  expect open_notebook(tab) == "Day No. 1" and ticks(tab).is_empty()
  expect tab.is_disabled("Undo") and tab.is_disabled("Redo")
  tab.reload()
  for label in ["Next notebook", "Previous notebook"] { tab.click(label) }
  expect read_logbook(tab) == empty_leaf
  tab.click(cell("green-4-1"))
  expect read_logbook(tab) == ["0 solved, 0 unaided, 1 begun", "No. 1, 1 of 18 cords, no hints"]
}

test "a solved notebook has no button to give it up" {
  set_time_limit(2m)
  tab = open_tab("/")
  click_cells(tab, first_answer)
  for target in ["Clear the grids", "Next notebook", cell("red-1-1"), "Logbook"] {
    tab.click(target)
  }

  expect tab.texts(css(".give-up")) == ["Give up"]
  give_up_notebook(tab, "Day 2")
  expect open_leaf(tab) == ["1 solved, 1 unaided, 0 begun", "No. 1, Solved, unaided"]
}

test "another shift's notebook can be given up, and the tab that has it open follows" {
  (first, second) = (open_tab("/"), open_tab("/?shift=night&notebook=1"))
  first.click(cell("red-6-4"))
  click_cells(second, ["red-1-1", "blue-2-2"])
  for target in ["Logbook", role(:tab, "Night")] { first.click(target) }
  give_up_notebook(first, "Night 1")
  expect open_leaf(first) == empty_leaf
  expect first.has_text(css(".logbook"), "Nothing is logged for the night shift yet.")
  expect open_notebook(first) == "Day No. 1" and ticks(first) == ["red-6-4"]
  expect ticks(second).is_empty() and second.is_disabled("Undo")
}

test "in a narrow window, several are given up in a row by the keys alone" {
  set_time_limit(2m)
  tab = open_tab("/")
  tab.resize(390, 800)
  for number in [1, 2, 9999] {
    tab.visit("/?shift=day&notebook={number}")
    tab.click(cell("red-1-1"))
  }

  tab.press_in("Logbook", "enter")
  while not tab.is_focused("Give up Day 2") { tab.press("tab") }
  for number in [2, 9999, 1] {
    expect tab.is_focused("Give up Day {number}")
    tab.press("enter")
    expect tab.is_focused("Keep it")
    for part in ["html", ".logbook", ".entries", "[role=alertdialog]"] {
      expect not tab.overflows_horizontally(css(part))
    }

    for key in ["tab", "enter"] { tab.press(key) }
  }

  expect open_leaf(tab) == empty_leaf and tab.count(css(".logbook :focus")) == 1
}

test "giving up a notebook whose grids are blank takes its Undo, Redo and hint in every tab" {
  tabs = [open_tab("/"), open_tab("/")]
  for target in [cell("red-1-1"), "Clear the grids", cell("red-2-2"), "Undo", "Hint"] {
    tabs[0].click(target)
  }

  expect message(tabs[0]).starts_with("Hint.")
  giver = tabs[each(0, 1)]
  giver.click("Logbook")
  give_up_notebook(giver, "Day 1")
  giver.click("Close the logbook")
  for tab in tabs {
    expect tab.is_disabled("Undo") and tab.is_disabled("Redo")
    expect not message(tab).starts_with("Hint.") and read_logbook(tab) == empty_leaf
  }
}

test "a notebook that's given up keeps its hints, and the question says so" {
  (saved, warning, hints) = each<(Text, Text, Text)>(
    (`{"records":{"day-1":{"hints":2}}}`, "its hints will still count", "3 hints"),
    (
      earlier_save([(day(1), Sheet.of([tick(:red, 1, 1)]))]),
      "it will still say “hints not recorded”",
      "hints not recorded",
    ),
  )

  tab = open_with_save(saved)
  for label in ["Logbook", "Give up Day 1"] { tab.click(label) }
  expect tab.is_visible("Its marks will be rubbed out. If you play it again, {warning}.")
  tab.click("Give it up")
  tab.reload()
  for label in ["Next notebook", "Previous notebook"] { tab.click(label) }
  expect read_logbook(tab) == empty_leaf
  tab.click("Hint")
  expect read_logbook(tab)[1..] == ["No. 1, 0 of 18 cords, {hints}"]
}

test "a notebook that another tab solves during the question isn't given up" {
  set_time_limit(2m)
  (first, second) = (open_tab("/"), open_tab("/"))
  click_cells(second, first_answer[..17])
  for label in ["Logbook", "Give up Day 1"] { first.click(label) }
  second.click(cell(first_answer[17]))
  first.click(each("Give it up", "Keep it"))
  expect open_leaf(first) == ["1 solved, 1 unaided, 0 begun", "No. 1, Solved, unaided"]
  expect ticks(second).size == 18 and first.count(css(".logbook :focus")) == 1
}

test "a tab that missed the giving up brings back neither the marks nor, unless it plays, the row" {
  set_time_limit(2m)
  (step, rows) = each<(Text, List<Text>)>(
    ("Undo", []),
    ("Clear the grids", []),
    ("Next notebook", []),
    (cell("green-1-1"), ["No. 1, 1 of 18 cords, 1 hint"]),
    ("Hint", ["No. 1, 0 of 18 cords, 2 hints"]),
  )

  (tab, other) = open_unheard_pair()
  for target in ["Hint", "Close the hint", cell("red-1-1"), cell("blue-1-1")] { tab.click(target) }
  other.store(:local, "progress", tab.stored(:local, "progress"))
  other.click("Logbook")
  give_up_notebook(other, "Day 1")
  miss_save(tab, other)
  tab.click(step)
  expect read_logbook(tab)[1..] == rows
}

test "giving up far down a long list keeps the place in it" {
  set_time_limit(2m)
  sheet = Sheet.of([tick(:red, 1, 1)])
  tab = open_with_save(earlier_save(List.filled_by(200, it => (day(it + 1), sheet))))
  tab.resize(1280, 720)
  tab.press_in("Logbook", "enter")
  while tab.count(css("#give-up-40:focus")) == 0 { tab.press("tab") }
  place = tab.bounding_box(css(":focus")).y
  for number in 41..=43 {
    for key in ["enter", "tab", "enter"] { tab.press(key) }
    expect tab.is_focused("Give up Day {number}")
    expect (tab.bounding_box(css(":focus")).y - place).abs() < 2.0
  }
}

test "on a phone a tap gives up a notebook, and the button cuts off nothing in its row" {
  tab = open_on_phone(340, 600)
  tab.store(:local, "progress", earlier_save([
    (day(9998), answer(day(1))), (day(9999), answer(day(9999))),
  ]))
  tab.tap("Logbook")
  for number in [9998, 9999] {
    for column in 1..=4 {
      row = "tr:has([aria-label='Open Day {number}'])"
      expect not tab.overflows_horizontally(css("{row} td:nth-child({column})"))
    }
  }

  for label in ["Give up Day 9998", "Give it up"] { tab.tap(label) }
  expect open_leaf(tab) == ["1 solved, 0 unaided, 0 begun", "No. 9999, Solved, hints not recorded"]
  expect open_notebook(tab) == "Day No. 1"
}

test "a press anywhere in the button's cell asks, and one beside it opens the notebook" {
  tab = open_with_save(`{"records":{"day-8":{"hints":1}}}`)
  tab.click("Logbook")
  tab.point_at(css(".entries td:has(.give-up)"), 20.0, 1.0)
  tab.pointer_down()
  tab.pointer_up()
  tab.click("Keep it")
  expect open_notebook(tab) == "Day No. 1"
  tab.point_at(css(".entries tr:has(.give-up)"), 400.0, 10.0)
  tab.pointer_down()
  tab.pointer_up()
  expect open_notebook(tab) == "Day No. 8"
}
