import test_tabs { css, open_tab }
import ./playing { cell, cells, chosen_call, click_cells, message }

with test_tabs

test "the strip says how much of a call is missing" {
  tab = open_tab("/")
  tab.click(css("#call-7"))
  expect message(tab).starts_with("Call 7. 3 legs are still dark.")
  tab.click(cell("red-2-1"))
  expect message(tab).starts_with("Call 7. Two cords are missing")
  tab.click(cell("blue-4-4"))
  expect message(tab).starts_with("Call 7. One cord is missing. Tick the cell of the green grid")
  expect tab.texts(css("#call-7 .traced")) == ["red", "blue"]
  tab.click(cell("green-1-4"))
  expect message(tab)
    == "Call 7 gets through. The florist picks up: “Roses? What have you done this time?”"
  expect cells(tab, ".on-route") == ["red-2-1", "blue-4-4", "green-1-4"]
}

test "the notebook counts the calls that get through, but not a wrong number" {
  tab = open_tab("/")
  click_cells(tab, ["red-6-1", "blue-1-6", "green-4-1"])
  expect tab.texts(css(".tally")) == ["2 of 15 get through"]
  expect tab.texts(css(".entry:has(.connected) .ordinal")) == ["2.", "3."]
}

test "Next call skips the calls that get through, and goes round to the top" {
  tab = open_tab("/")
  click_cells(tab, ["red-6-4", "blue-1-6", "green-4-1"])
  tab.click("Next call")
  expect chosen_call(tab) == "4."
  tab.click(css("#call-15"))
  tab.click("Next call")
  expect chosen_call(tab) == "4."
}
