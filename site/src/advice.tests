import test_tabs { css, open_tab }
import ./deduction { next_step }
import ./playing { cell, cells, chosen_call, click_cells, message, ticks }
import ./samples { blue, call, cross, green, red, tick }

fn advice_on(marks: [Mark], calls: [Call]) -> Advice {
  sheet = Sheet.of(marks)
  advice_for(:step(next_step(sheet, calls) else panic("no step")), sheet, calls)
}

test "a backward leg is explained from its output to its input" {
  expect advice_on([], [call(1, [green.reversed()], 3)]).reasoning
    == "Going backward through green, the call enters at output 1 and has to leave by input 3. So write"
}

test "two missing cords are explained by the numbers that each can take" {
  marks = [
    cross(:red, 2, 4), cross(:red, 2, 5), cross(:red, 2, 6), tick(:blue, 1, 5), cross(:blue, 2, 2),
  ]
  expect advice_on(marks, [call(2, [red, blue], 2)]).reasoning
    == "The first cord can reach 1, 2 or 3, and the second can start from 3, 4, 5 or 6. They must meet at 3. So write"
  expect advice_on([], [call(1, [red, red], 2)]).reasoning.ends_with(
    "Meeting at 1 or 2 would put two cords in one socket. They must meet at 3, 4, 5 or 6. So write"
  )
}

test "a cord that a call runs along twice is hinted once" {
  marks = [
    cross(:red, 1, 3), cross(:red, 2, 3), cross(:red, 3, 4), cross(:red, 3, 5), cross(:red, 3, 6),
  ]
  expect advice_on(marks, [call(3, [red, red], 3)]).marks == [tick(:red, 3, 3)]
}

test "the last cell of a column is explained by its output" {
  advice = advice_on([1, 2, 3, 5, 6].map(input => cross(:blue, input, 1)), [])
  expect advice.nudge == "A column of the blue grid has only one cell left."
  expect advice.reasoning.contains("ruled out for blue output 1.")
}

test "advice waits while its own marks are written, and for nothing else" {
  advice = advice_on([], [call(1, [red, red], 2)])
  begun = Sheet.of([cross(:red, 1, 1)])
  expect advice.outlasts(Sheet.blank(), begun)
  expect not advice.outlasts(begun, Sheet.of(advice.marks))
  expect not advice.outlasts(begun, Sheet.blank())
  expect not advice.outlasts(Sheet.blank(), Sheet.of([cross(:green, 1, 1)]))
}

test "a hint nudges, then explains, and then writes its mark" with test_tabs {
  tab = open_tab("/")
  click_cells(tab, ["red-6-4", "blue-1-6"])
  tab.click("Hint")
  expect message(tab) == "Hint. Look at call 3. Only one of its cords is missing."
  expect chosen_call(tab) == "3." and cells(tab, ".hinted").is_empty()
  tab.click("Explain")
  expect message(tab)
    == "Hint. Going through green, the call enters at input 4 and has to leave by output 1. So write ✓ green 4→1"
  expect cells(tab, ".hinted") == ["green-4-1"]
  tab.click("Write it in")
  expect ticks(tab) == ["red-6-4", "blue-1-6", "green-4-1"]
  expect message(tab).starts_with("Call 3 gets through.") and cells(tab, ".hinted").is_empty()
}

test "a hint finds a mistake that no call contradicts yet" with test_tabs {
  tab = open_tab("/")
  click_cells(tab, ["red-6-4", "green-6-6"])
  expect tab.count(css(".contradicted")) == 0
  tab.click("Hint")
  expect message(tab) == "Hint. A mark in the green grid is wrong."
  tab.click("Hint")
  tab.click("Rub it out")
  expect ticks(tab) == ["red-6-4"]
}

test "a hint goes away once it may no longer apply" with test_tabs {
  tab = open_tab("/")
  tab.click(cell("red-6-4"))
  tab.click("Hint")
  tab.click("Explain")
  expect message(tab).starts_with("Hint.")
  tab.click(each(cell("green-2-2"), "Undo", css("#call-9"), "Close the hint", "Clear the grids"))
  expect not message(tab).starts_with("Hint.") and cells(tab, ".hinted").is_empty()
}
