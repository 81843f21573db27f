import test_tabs { open_tab }
import ./playing { cell, click_cells, first_answer, follow_hint, message, open_with_save, seal }
import ./samples { answer, day, earlier_save }

with test_tabs

test "a hint counts when it appears, and not when it's explained, followed or undone" {
  (steps, record) = each<(List<Text>, Text)>(
    (["Hint", "Hint", "Hint", "Close the hint"], "with 1 hint"),
    (["Hint", "Explain", "Write it in", "Undo", "Redo", "Clear the grids"], "with 1 hint"),
    (["Hint", "Close the hint", "Hint", "Close the hint"], "with 2 hints"),
    ([cell("red-1-1"), "Hint", "Explain", "Rub it out"], "with 1 hint"),
    (["Next notebook", "Hint", "Previous notebook", "Night", "Hint", "Day"], "unaided"),
  )

  tab = open_tab("/")
  tab.click("Turn the bell off")
  for step in steps { tab.click(step) }
  tab.reload()
  click_cells(tab, first_answer[..17])
  expect seal(tab) is none
  tab.click(cell(first_answer[17]))
  expect message(tab).ends_with("Logged as solved {record}.")
  expect seal(tab) == "Solved {record}"
}

test "the hint that writes the last cord counts, and H on a solved game doesn't" {
  tab = open_tab("/")
  click_cells(tab, first_answer[..17])
  follow_hint(tab)
  tab.press("h")
  expect message(tab).ends_with("solved with 1 hint.")
}

test "a game that was solved before the logbook has no count" {
  tab = open_with_save(earlier_save([(day(1), answer(day(1)))]))
  expect message(tab).ends_with("solved with hints not recorded.")
  expect seal(tab) == "Solved with hints not recorded"
}
