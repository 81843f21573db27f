import test_tabs { css, open_tab }
import ./playing { cell, cells, click_cells, crosses, ticks }

with test_tabs

test "a click ticks a cell and rules out its row and column, and another rubs it out" {
  tab = open_tab("/")
  tab.click("blue 2→5, blank")
  expect ticks(tab) == ["blue-2-5"]
  expect cells(tab, "[data-look=ruled_out]").join(" ")
    == "blue-1-5 blue-2-1 blue-2-2 blue-2-3 blue-2-4 blue-2-6 blue-3-5 blue-4-5 blue-5-5 blue-6-5"
  expect tab.texts(css(".count")) == ["0 of 6", "1 of 6", "0 of 6"]
  tab.click("blue 2→5, ticked")
  expect tab.count(css("[data-look=blank]")) == 108
}

// A high-contrast theme overrides colors, so it would show a mark that's only transparent.
test "a blank cell shows no mark" {
  tab = open_tab("/")
  tab.click(cell("red-1-1"))
  expect tab.is_visible(css("#cell-red-1-1 svg")) and not tab.is_visible(css("#cell-red-2-2 svg"))
}

test "the cross pen crosses, and a right click writes the other mark" {
  tab = open_tab("/")
  tab.right_click(cell("red-1-1"))
  tab.click("Cross")
  tab.click(cell("red-1-2"))
  tab.right_click(cell("red-1-3"))
  expect crosses(tab) == ["red-1-1", "red-1-2"] and ticks(tab) == ["red-1-3"]
  expect tab.is_visible("Right-click to tick.")
}

test "a tick in a taken row and column moves the cords, and says so" {
  tab = open_tab("/")
  click_cells(tab, ["red-1-2", "red-3-4", "red-1-4"])
  expect ticks(tab) == ["red-1-4"]
  expect tab.is_visible("Unplugged red 1→2 and red 3→4. A socket holds only one cord.")
  tab.click("Undo")
  expect ticks(tab) == ["red-1-2", "red-3-4"]
}

test "clearing can be undone, and a new mark ends what could be redone" {
  tab = open_tab("/")
  expect tab.is_disabled("Undo") and tab.is_disabled("Clear the grids")
  click_cells(tab, ["red-1-2", "green-6-6"])
  tab.click("Clear the grids")
  expect ticks(tab).is_empty()
  tab.click("Undo")
  tab.click("Undo")
  tab.click("Redo")
  expect ticks(tab) == ["red-1-2", "green-6-6"] and not tab.is_disabled("Redo")
  tab.click(cell("blue-1-1"))
  expect tab.is_disabled("Redo")
}

test "the keys move round a grid, stop at its edges, and mark it" {
  tab = open_tab("/")
  tab.focus(cell("green-1-1"))
  for key in ["up", "left", "down", "right", "right", "t", "down", "x", "left", "enter"] {
    tab.press(key)
  }

  expect ticks(tab) == ["green-2-3", "green-3-2"] and crosses(tab) == ["green-3-3"]
  expect cells(tab, "[tabindex='0']") == ["red-1-1", "blue-1-1", "green-3-2"]
}

test "a click with Shift held writes the other mark" {
  tab = open_tab("/")
  tab.key_down("shift")
  tab.click(cell("red-1-1"))
  tab.key_up("shift")
  expect crosses(tab) == ["red-1-1"]
}
