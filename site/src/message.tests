import test_tabs { css, open_tab }
import ./playing {
  cell, cells, chosen_call, click_cells, first_answer, follow_hint, message, sockets_on,
}

with test_tabs

test "the first call gets through as README.md shows" {
  tab = open_tab("/?shift=day&notebook=1")
  expect tab.name_of(css("#call-1")) == "Call 1. Line 6 went through red, and rang the florist."
  tab.click(cell("red-6-4"))
  expect message(tab)
    == "Call 1 gets through. The florist picks up: “Roses? What have you done this time?”"
  tab.click("Next call")
  expect chosen_call(tab) == "2."
}

test "the message says how much of a call is missing" {
  tab = open_tab("/")
  tab.click(css("#call-7"))
  expect message(tab)
    .starts_with("Call 7. Line 2 rang the florist, but the trace goes dark for 3 panels.")
  tab.click(cell("red-2-1"))
  expect message(tab).contains("but two cords are missing.")
  expect message(tab).ends_with("could go. A number at which they can’t meet can be crossed out.")
  tab.click(cell("blue-4-4"))
  expect message(tab)
    == "Call 7. Line 2 rang the florist, but one cord is missing. Drag it between the two glowing sockets, or tick its cell in the green grid."
  expect tab.texts(css("#call-7 .traced")) == ["red", "blue"]
  tab.click(cell("green-1-4"))
  expect message(tab)
    == "Call 7 gets through. The florist picks up: “Roses? What have you done this time?”"
  expect cells(tab, ".on-route") == ["red-2-1", "blue-4-4", "green-1-4"]
}

test "the notebook counts the calls that get through, but not a wrong number" {
  tab = open_tab("/")
  click_cells(tab, ["red-6-1", "blue-1-6", "green-4-1"])
  expect tab.texts(css(".tally")) == ["2 of 15 get through"]
  expect tab.texts(css(".entry:has(.connected) .ordinal")) == ["2.", "3."]
}

test "Next call skips the calls that get through, and goes round to the top" {
  tab = open_tab("/")
  click_cells(tab, ["red-6-4", "blue-1-6", "green-4-1"])
  tab.click("Next call")
  expect chosen_call(tab) == "4."
  tab.click(css("#call-15"))
  tab.click("Next call")
  expect chosen_call(tab) == "4."
}

test "a contradiction names its call, and shows the cords in the message, the grids and the drawing" {
  tab = open_tab("/")
  click_cells(tab, ["red-6-4", "green-4-2", "blue-2-3"])
  expect message(tab)
    == "Crossed wires! Call 3 rang the vicar, but your cords take it to the tailor. One of these must go: ✓ green 4→2 ✓ blue 2→3"
  expect cells(tab, ".blamed") == ["blue-2-3", "green-4-2"]
  expect tab.texts(css(".entry:has(.contradicted) .ordinal")) == ["3."]
  expect tab.count(css(".board .blamed")) == 0

  tab.click("Trace call 3")
  expect sockets_on(tab, "#leg-1 .blamed .cloth") == "entry-1-4 exit-1-2"
  expect sockets_on(tab, "#leg-2 .blamed .cloth") == "entry-2-2 exit-2-3"

  tab.click("Undo")
  expect tab.count(css(".blamed")) == 0 and tab.count(css(".contradicted")) == 0
}

test "a cross on a cord that a call needs is shown where the cord would be" {
  tab = open_tab("/")
  tab.right_click(cell("red-6-4"))
  expect message(tab)
    == "Crossed wires! Call 1 needs red 6→4, but that’s crossed out. This mark must go: ✗ red 6→4"
  expect sockets_on(tab, ".board .crossed") == "entry-1-6 exit-1-4"
}

test "of several contradictions, the chosen call's is shown" {
  tab = open_tab("/")
  click_cells(tab, ["red-1-4", "blue-1-1"])
  expect message(tab).contains("Call 1 needs red 6→4, but red 1→4 is in the way.")
  tab.click(css("#call-2"))
  expect message(tab).contains("Call 2 rang the vicar, but your cords take it to the doctor.")
  expect cells(tab, ".blamed") == ["blue-1-1"]
}

test "a call with no way between two panels, and a column with no cell left, are contradictions" {
  tab = open_tab("/")
  tab.click("Cross")
  click_cells(tab, ["green-1-1", "green-1-2", "green-1-3", "blue-4-4", "blue-5-4", "blue-6-4"])
  expect message(tab).contains("Call 5 has no way left through green and then through blue.")
  expect cells(tab, ".blamed").size == 6
  tab.click("Clear the grids")
  click_cells(tab, ["green-1-6", "green-2-6", "green-3-6", "green-4-6", "green-5-6", "green-6-6"])
  expect message(tab).contains("Every cord is ruled out for green output 6.")
}

test "the puzzle is solved by its eighteenth cord, and no sooner" {
  tab = open_tab("/")
  click_cells(tab, first_answer[..17])
  expect message(tab).starts_with("Every call gets through.") and not tab.is_visible("All in order")
  expect tab.texts(css(".tally")) == ["15 of 15 get through"]
  tab.click(cell("green-6-3"))
  expect message(tab)
    == "The switchboard is mapped! You’ve found all eighteen cords, and no other wiring fits these 15 calls. Logged as solved unaided."
  expect tab.is_visible("All in order") and tab.is_disabled("Hint")
  tab.click("Undo")
  expect not tab.is_visible("All in order")
}

test "full grids with two cords swapped aren't a solution" {
  tab = open_tab("/")
  click_cells(tab, first_answer)
  click_cells(tab, ["green-3-3", "green-6-6"])
  expect tab.texts(css(".count")) == ["6 of 6", "6 of 6", "6 of 6"]
  expect message(tab).starts_with("Crossed wires! Call 15") and not tab.is_visible("All in order")
}

test "the winning message counts the hints, and offers a harder shift if there is one" {
  set_time_limit(2m)
  (shift, count, buttons) = each<(Text, Int, List<Text>)>(
    ("evening", 15, ["Try the night shift", "Play No. 2"]),
    ("night", 18, ["Play No. 2"]),
  )

  tab = open_tab("/?shift={shift}&notebook=1")
  while not tab.is_disabled("Hint") { follow_hint(tab) }
  expect message(tab).ends_with("Logged as solved with {count} hints.")
  expect tab.texts(css(".message button")) == buttons
}
