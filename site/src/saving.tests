// Page tests of reloads, damaged saves and several tabs. Saves that fail are in full_storage.tests.
import json
import test_tabs { open_tab, wait }
import ./playing {
  cell, chosen_call, click_cells, crosses, first_answer, message, miss_save, notices,
  open_unheard_pair, open_with_save, read_logbook, seal, ticks,
}
import ./samples { answer, day, earlier_progress, earlier_save, tick }
import ./setter { Edition }
import ./sheet { Sheet }

with test_tabs

test "a reload keeps the marks, and goes to the first call that doesn't get through" {
  tab = open_tab("/")
  click_cells(tab, ["red-6-4", "blue-1-6", "green-6-6"])
  tab.click("Undo")
  tab.right_click(cell("green-2-2"))
  tab.reload()
  expect ticks(tab) == ["red-6-4", "blue-1-6"] and crosses(tab) == ["green-2-2"]
  expect chosen_call(tab) == "3."
}

test "a reload keeps a mark that was redone" {
  tab = open_tab("/")
  for target in [cell("green-6-6"), "Undo", "Redo"] { tab.click(target) }
  tab.reload()
  expect ticks(tab) == ["green-6-6"]
}

// A round trip can't tell if the letters, their order or the keys change, and old saves with them.
test "a game that was saved before the logbook still opens, and keeps its letters" {
  red = ".o...." + "......" + "x....." + "......" + "......" + "......"
  blue = "......" + "..x..." + "......" + "......" + "......" + "......"
  green = "......" + "......" + "......" + "......" + "......" + "....o."
  saved = `{"recent":[{"shift":"night","number":12}],"sheets":{"night-12":"`
    + "{red}{blue}{green}"
    + `"}}`

  tab = open_tab("/")
  tab.store(:local, "progress", saved)
  tab.reload()
  expect tab.is_visible("No. 12")
  expect ticks(tab) == ["red-1-2", "green-6-5"] and crosses(tab) == ["red-3-1", "blue-2-3"]
  tab.click("Clear the grids")
  expect tab.stored(:local, "progress") != saved
  tab.click("Undo")
  expect tab.stored(:local, "progress")
    == saved.replace(`"}}`, `"},"records":{"night-12":{"solved":false}},"given_up":[]}`)
}

test "damaged storage doesn't stop the game" {
  tab = open_tab("/")
  tab.store(
    :local,
    "progress",
    each("nonsense", `{"sheets":{"day-1":"é?"}}`, `{"recent":[{"shift":"day","number":0}]}`),
  )
  tab.reload()
  tab.click(cell("red-6-4"))
  expect ticks(tab) == ["red-6-4"]
}

test "a save that can't be read is left until the next move, which keeps a copy of it" {
  tab = open_with_save("nonsense")
  expect ticks(tab).is_empty() and crosses(tab).is_empty() and notices(tab).is_empty()
  expect tab.stored(:local, "progress") == "nonsense"
  tab.click(cell("red-6-4"))
  tab.reload()
  expect ticks(tab) == ["red-6-4"] and tab.stored(:local, "progress.unread") == "nonsense"
}

test "two tabs share a sheet, and neither can undo the other's work" {
  (first, second) = (open_tab("/"), open_tab("/"))
  first.click(cell("red-6-4"))
  first.click("Hint")
  second.click(cell("blue-1-6"))
  expect ticks(first) == ["red-6-4", "blue-1-6"] and ticks(second) == ticks(first)
  expect first.is_disabled("Undo") and not message(first).starts_with("Hint.")
}

test "a move in a tab that missed another's save keeps the marks of both" {
  (tab, other) = open_unheard_pair()
  click_cells(other, ["red-6-4", "blue-1-6"])
  miss_save(tab, other)
  tab.click(cell("green-4-1"))
  expect ticks(tab) == ["red-6-4", "blue-1-6", "green-4-1"] and tab.is_disabled("Undo")
  tab.reload()
  expect ticks(tab) == ["red-6-4", "blue-1-6", "green-4-1"]
}

test "every kind of move in such a tab changes only the cells that it touched" {
  set_time_limit(2m)
  (steps, expected) = each<(List<Text>, List<Text>)>(
    ([cell("blue-1-1")], ["blue-1-1", "green-6-6"]),
    ([cell("blue-1-2")], ["blue-1-2", "green-6-6"]),
    (["Undo"], ["blue-1-1"]),
    (["Redo"], ["blue-1-1", "green-5-5", "green-6-6"]),
    (["Clear the grids"], ["blue-1-1"]),
    (["Rub it out"], ["blue-1-1"]),
    // Counting a hint takes in the other tab's marks, and blue 1→1 is then the first mistake.
    (["Close the hint", "Hint", "Explain", "Rub it out"], ["green-6-6"]),
  )

  (tab, other) = open_unheard_pair()
  for target in [cell("green-6-6"), cell("green-5-5"), "Undo", "Hint", "Explain"] {
    tab.click(target)
  }

  click_cells(other, ["green-6-6", "blue-1-1"])
  other.right_click(cell("red-2-2"))
  miss_save(tab, other)
  for step in steps { tab.click(step) }
  expect ticks(tab) == expected and crosses(tab) == ["red-2-2"]
  tab.reload()
  expect ticks(tab) == expected and crosses(tab) == ["red-2-2"]
}

test "a tab that missed another's hint still counts it" {
  (tab, other) = open_unheard_pair()
  for each_tab in [tab, other] { click_cells(each_tab, first_answer[..17]) }
  other.click("Hint")
  miss_save(tab, other)
  tab.click(cell(first_answer[17]))
  expect seal(tab) == "Solved with 1 hint"
}

test "a tab that missed another's move gives a hint for the newest marks" {
  (tab, other) = open_unheard_pair()
  other.click(cell("red-6-4"))
  miss_save(tab, other)
  tab.click("Hint")
  expect ticks(tab) == ["red-6-4"] and message(tab).starts_with("Hint. Look at call 2.")
}

test "a tab that's checking earlier games doesn't erase a move or a hint that it hasn't heard of" {
  saved = earlier_save([(day(2), answer(day(2)))])
  tab = open_with_save(saved)
  idle = open_with_save(saved, "/?shift=night&notebook=1", browser: "other")
  for target in ["Hint", cell("red-1-3")] { tab.click(target) }
  wait(1s)
  theirs = idle.stored(:local, "progress")
  if theirs != saved { tab.store(:local, "progress", theirs) }
  expect ticks(tab) == ["red-1-3"] and read_logbook(tab)[1] == "No. 1, 1 of 18 cords, 1 hint"
}

// What a save can hold of a notebook.
type Kept = nothing | earlier_begun | earlier_wrong | earlier_right | hinted | solved | given_up
type Saves = List<[Kept; 2]> where 1 <= it.size <= 3

fn save_of(notebooks: [Kept]) -> Text {
  var earlier = List<(Edition, Sheet)>()
  for index, kept in notebooks {
    edition = day(index + 1)
    match kept {
      :earlier_begun => earlier.push((edition, Sheet.of([tick(:red, 1, 1)])))
      :earlier_wrong => earlier.push((edition, answer(day(9))))
      :earlier_right => earlier.push((edition, answer(edition)))
      else => {}
    }
  }

  var save = earlier_progress(earlier)
  for index, kept in notebooks {
    edition = day(index + 1)
    if kept is :hinted | :given_up { save.count_hint(edition) }
    if kept == :solved { save.keep(edition, answer(edition)) }
    if kept == :given_up { save.give_up(edition) }
  }

  json.encode(save)
}

// A browser has no lock on its storage, so any write at all could land on another tab's.
test "a tab that nobody touches never writes the save, whatever it finds or hears" (saves: Saves) {
  set_time_limit(3m)
  idle = open_with_save(save_of(saves[0]))
  for index, notebooks in saves {
    saved = save_of(notebooks)
    if index > 0 { idle.store(:local, "progress", saved) }
    idle.hide()
    wait(1m)
    idle.show()
    expect idle.stored(:local, "progress") == saved
  }
}
