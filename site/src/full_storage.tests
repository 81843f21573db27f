// Page tests of a tab that can't save, and of what it saves once there's room again.
import json
import test_tabs { BrowserTab, css, open_tab, wait }
import ./playing {
  cell, click_cells, crosses, empty_leaf, first_answer, give_up_notebook, message, miss_save,
  open_notebook, open_unheard_pair, open_with_save, read_logbook, seal, ticks,
}
import ./progress { Progress }
import ./record { Record }
import ./samples { answer, cross, day, tick }
import ./setter { Edition, Number }
import ./sheet { Sheet }
import ./wording { solved_phrase }

with test_tabs

test "the game goes on when the browser can't save" {
  tab = open_tab("/")
  tab.set_storage_full(true)
  click_cells(tab, ["red-6-4", "blue-1-6"])
  expect tab.texts(css(".tally")) == ["2 of 15 get through"]
}

test "a hint counts even while the browser can't save" {
  tab = open_tab("/")
  tab.set_storage_full(true)
  tab.click("Hint")
  tab.set_storage_full(false)
  click_cells(tab, first_answer)
  tab.reload()
  expect seal(tab) == "Solved with 1 hint"
}

test "once there's room, a tab saves the moves that it couldn't, and keeps another tab's" {
  set_time_limit(2m)
  (tab, other) = (open_tab("/?shift=day&notebook=1"), open_tab("/?shift=night&notebook=7"))
  early: List<Text> = ["red-1-3", "red-2-1", "red-3-2"]
  tab.set_storage_full(true)
  click_cells(tab, early)
  tab.click("Dismiss")
  tab.set_storage_full(false)
  other.click(cell("red-1-1"))
  click_cells(tab, first_answer.filter(it => not early.has(it)))
  for each_tab in [tab, other] { each_tab.reload() }
  expect ticks(tab).size == 18 and seal(tab) == "Solved unaided" and ticks(other) == ["red-1-1"]
}

test "once there's room, a tab saves the hint and the giving up that it couldn't" {
  set_time_limit(2m)
  tab = open_tab("/?shift=day&notebook=2")
  tab.click(cell("red-1-1"))
  tab.visit("/?shift=day&notebook=1")
  other = open_tab("/?shift=night&notebook=7")
  tab.set_storage_full(true)
  for label in ["Hint", "Dismiss", "Logbook"] { tab.click(label) }
  give_up_notebook(tab, "Day 2")
  tab.click("Close the logbook")
  tab.set_storage_full(false)
  other.click(cell("red-1-1"))
  tab.click(cell("red-6-4"))
  for each_tab in [tab, other] { each_tab.reload() }
  expect read_logbook(tab)[1..] == ["No. 1, 1 of 18 cords, 1 hint"] and ticks(other) == ["red-1-1"]
}

type Step = cross(Bool) | hint | turn_page | fill_storage | make_room | other_tab_moves
type Steps = List<Step> where it.size <= 10

fn stored_in(tab: BrowserTab) -> Progress {
  json.try_decode<Progress>(tab.stored(:local, "progress") else "\{}") else panic("a bad save")
}

// Saves what a tab would that has the night shift open, and asks for a hint there.
fn save_in_other_tab(tab: BrowserTab, number: Number) {
  var saved = stored_in(tab)
  saved.count_hint(Edition { shift: :night, number })
  tab.store(:local, "progress", json.encode(saved))
}

test "whenever storage was full, the same is saved in the end as if it never had been" (
  steps: Steps,
) {
  set_time_limit(5m)
  tab = open_tab("/")
  var at = 0, is_full = false, others = 0
  var hints = [0, 0], crossed = [[false; 2]; 2]
  for step in steps + [:make_room, :cross(true)] {
    match step {
      :cross(is_first) => {
        row = if is_first { 0 } else { 1 }
        tab.right_click(cell("green-{row + 1}-1"))
        crossed[at][row] = not crossed[at][row]
      }
      :hint => {
        for label in ["Hint", "Close the hint"] { tab.click(label) }
        hints[at] += 1
      }
      :turn_page => {
        tab.click(if at == 0 { "Next notebook" } else { "Previous notebook" })
        at = 1 - at
      }
      :fill_storage | :make_room => {
        is_full = step == :fill_storage
        tab.set_storage_full(is_full)
      }
      :other_tab_moves => if not is_full {
        others += 1
        save_in_other_tab(tab, others)
      }
    }
  }

  saved = stored_in(tab)
  for index, rows in crossed {
    marks = [0, 1].filter(row => rows[row]).map(row => cross(:green, row + 1, 1))
    expect saved.sheet(day(index + 1)) == Sheet.of(marks)
    expect saved.record(day(index + 1)) == Record { hints: hints[index] }
  }

  for number in 1..=others {
    expect saved.record(Edition { shift: :night, number }).hints == 1
  }
}

test "where both changed a notebook, the other tab's saved marks go on top of the unsaved ones" {
  (tab, other) = (open_tab("/"), open_tab("/"))
  tab.set_storage_full(true)
  for target in [cell("green-5-5"), cell("green-6-6"), "Hint"] { tab.click(target) }
  tab.set_storage_full(false)
  for target in [cell("green-6-1"), "Hint"] { other.click(target) }
  expect ticks(tab) == ["green-5-5", "green-6-1"] and ticks(other) == ["green-6-1"]
  tab.click(cell("green-1-2"))
  expect ticks(other) == ["green-1-2", "green-5-5", "green-6-1"]
  expect stored_in(tab).record(day(1)) == Record { hints: 2 }
}

test "a tab that couldn't save keeps another's work even if it never heard of it" {
  (tab, other) = open_unheard_pair(other_address: "/?shift=day&notebook=2")
  tab.set_storage_full(true)
  tab.click(cell("green-5-5"))
  tab.set_storage_full(false)
  other.click(cell("green-6-6"))
  miss_save(tab, other)
  tab.click("Next notebook")
  expect ticks(tab) == ["green-6-6"]
  expect stored_in(tab).sheet(day(1)) == Sheet.of([tick(:green, 5, 5)])
}

test "a tab that couldn't save writes nothing until it's touched, and survives losing the save" {
  tab = open_tab("/")
  for target in ["Hint", cell("green-5-5")] { tab.click(target) }
  tab.set_storage_full(true)
  tab.click(cell("green-6-6"))
  tab.set_storage_full(false)
  text = each<Text?>(none, "nonsense")
  tab.store(:local, "progress", text)
  wait(1m)
  expect tab.stored(:local, "progress") == text
  tab.click(cell("green-1-1"))
  tab.reload()
  expect ticks(tab) == ["green-1-1", "green-5-5", "green-6-6"]
  expect stored_in(tab).record(day(1)) == Record { hints: 1 }
}

test "two tabs that both couldn't save end with the work of both, in the order that they saved" {
  (first, second) = (open_tab("/"), open_tab("/"))
  for tab in [first, second] { tab.set_storage_full(true) }
  click_cells(first, ["red-1-1", "blue-1-1"])
  second.click(cell("red-1-2"))
  for tab in [first, second] { tab.set_storage_full(false) }
  second.click(cell("green-1-1"))
  first.click(cell("green-2-2"))
  for tab in [first, second] {
    tab.reload()
    expect ticks(tab) == ["red-1-2", "blue-1-1", "green-1-1", "green-2-2"]
    expect crosses(tab).is_empty()
  }
}

test "another tab's giving up rubs out the unsaved marks, and keeps the count of hints" {
  set_time_limit(2m)
  (tab, other) = (open_tab("/"), open_tab("/"))
  for label in ["Hint", "Close the hint"] { tab.click(label) }
  tab.set_storage_full(true)
  click_cells(tab, ["red-1-1", "blue-1-1"])
  tab.set_storage_full(false)
  other.click("Logbook")
  give_up_notebook(other, "Day 1")
  expect ticks(tab).is_empty() and crosses(tab).is_empty() and tab.is_disabled("Undo")
  expect read_logbook(tab) == empty_leaf
  tab.click(cell("green-1-1"))
  tab.reload()
  expect ticks(tab) == ["green-1-1"] and read_logbook(tab)[1..] == ["No. 1, 1 of 18 cords, 1 hint"]
}

const mapped = "The switchboard is mapped! You’ve found all eighteen cords, and no other wiring fits these 15 calls."

test "a win that couldn't be saved says so, until it has been" {
  set_time_limit(2m)
  tab = open_tab("/")
  tab.set_storage_full(true)
  click_cells(tab, first_answer)
  tab.click("Dismiss")
  expect message(tab) == "{mapped} Solved unaided, but that couldn’t be saved on this device."
  expect read_logbook(tab)[1..] == ["No. 1, Solved, not saved, unaided"]
  tab.set_storage_full(false)
  for label in ["Undo", "Redo"] { tab.click(label) }
  expect message(tab) == "{mapped} Logged as solved unaided."
  tab.reload()
  expect read_logbook(tab) == ["1 solved, 1 unaided, 0 begun", "No. 1, Solved, unaided"]
}

test "a win is no longer said to be logged once the save has been replaced by nonsense" {
  tab = open_tab("/")
  click_cells(tab, first_answer)
  expect message(tab) == "{mapped} Logged as solved unaided."
  tab.store(:local, "progress", "nonsense")
  expect message(tab) == "{mapped} Solved unaided, but that couldn’t be saved on this device."
}

test "an unsaved win has its sign and is in the totals, and going on to the next saves it" {
  set_time_limit(2m)
  tab = open_tab("/")
  tab.set_storage_full(true)
  click_cells(tab, first_answer)
  expect seal(tab) == "Solved unaided"
  expect read_logbook(tab) == ["1 solved, 1 unaided, 0 begun", "No. 1, Solved, not saved, unaided"]
  tab.set_storage_full(false)
  tab.click("Play No. 2")
  tab.visit("/")
  expect open_notebook(tab) == "Day No. 2" and read_logbook(tab)[1..] == ["No. 1, Solved, unaided"]
}

test "a hint that couldn't be saved isn't counted if another tab solves the notebook first" {
  set_time_limit(2m)
  (tab, other) = (open_tab("/"), open_tab("/"))
  tab.set_storage_full(true)
  tab.click("Hint")
  tab.set_storage_full(false)
  click_cells(other, first_answer)
  for each_tab in [tab, other] {
    expect message(each_tab) == "{mapped} Logged as solved unaided."
  }
}

type Ending = last_cord | hint | come_back | reload | fill_storage | make_room | other_tab_solves
type Endings = List<Ending> where it.size <= 10

test "the winning message says “Logged” exactly when the browser has that record" (steps: Endings) {
  set_time_limit(5m)
  var nearly = Progress()
  nearly.keep(day(1), Sheet.of(answer(day(1)).marks()[1..]))
  tab = open_with_save(json.encode(nearly), "/?shift=day&notebook=1")
  tab.click("Turn the bell off")
  for step in steps {
    match step {
      :last_cord => tab.click(cell("red-1-3"))
      :hint => tab.press_in("Logbook", "h")
      :come_back => for label in ["Next notebook", "Previous notebook"] { tab.click(label) }
      :reload => tab.reload()
      :fill_storage | :make_room => tab.set_storage_full(step == :fill_storage)
      :other_tab_solves => {
        var saved = stored_in(tab)
        saved.keep(day(1), answer(day(1)))
        tab.store(:local, "progress", json.encode(saved))
      }
    }

    record = stored_in(tab).record(day(1))
    if tab.count(css("#cell-red-1-3[data-look=ticked]")) == 0 {
      expect not message(tab).contains("Logged")
    } else if record.is_solved {
      expect message(tab) == "{mapped} Logged as solved {solved_phrase(record)}."
    } else {
      expect message(tab).starts_with("{mapped} Solved ")
        and message(tab).ends_with(", but that couldn’t be saved on this device.")
    }
  }
}
