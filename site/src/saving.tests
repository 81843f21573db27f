import test_tabs { BrowserTab, open_blank_tab, wait }
import ./playing { cell, open_with_save, read_logbook, ticks }
import ./samples { answer, day, earlier_save }

with test_tabs

// Opens a tab that has its own copy of the save, as one does that has yet to hear of another's.
fn open_apart(saved: Str, address: Str) -> BrowserTab {
  tab = open_blank_tab(browser: "other")
  tab.store(:local, "progress", saved)
  tab.visit(address)
  tab
}

test "a tab that's checking earlier games doesn't erase a move or a hint that it hasn't heard of" {
  saved = earlier_save([(day(2), answer(day(2)))])
  tab = open_with_save(saved)
  idle = open_apart(saved, "/?shift=night&notebook=1")
  for target in ["Hint", cell("red-1-3")] { tab.click(target) }
  wait(1s)
  theirs = idle.stored(:local, "progress")
  if theirs != saved { tab.store(:local, "progress", theirs) }
  expect ticks(tab) == ["red-1-3"] and read_logbook(tab)[1] == "No. 1, 1 of 18 cords, 1 hint"
}
