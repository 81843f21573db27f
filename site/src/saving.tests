import json
import test_tabs { BrowserTab, open_blank_tab, open_tab, wait }
import ./playing {
  cell, click_cells, first_answer, give_up_notebook, open_with_save, read_logbook, seal, ticks,
}
import ./record { Record }
import ./samples { answer, day, earlier_progress, earlier_save, tick }
import ./setter { Edition, Shift }
import ./sheet { Sheet }

with test_tabs

// Opens a tab that has its own copy of the save, as one does that has yet to hear of another's.
fn open_apart(saved: Str, address: Str) -> BrowserTab {
  tab = open_blank_tab(browser: "other")
  tab.store(:local, "progress", saved)
  tab.visit(address)
  tab
}

test "a tab that's checking earlier games doesn't erase a move or a hint that it hasn't heard of" {
  saved = earlier_save([(day(2), answer(day(2)))])
  tab = open_with_save(saved)
  idle = open_apart(saved, "/?shift=night&notebook=1")
  for target in ["Hint", cell("red-1-3")] { tab.click(target) }
  wait(1s)
  theirs = idle.stored(:local, "progress")
  if theirs != saved { tab.store(:local, "progress", theirs) }
  expect ticks(tab) == ["red-1-3"] and read_logbook(tab)[1] == "No. 1, 1 of 18 cords, 1 hint"
}

// What a save can hold of a notebook.
type Kept = nothing | earlier_begun | earlier_wrong | earlier_right | hinted | solved | given_up
type Saves = List<[Kept; 2]> where 1 <= it.size <= 3

fn save_of(notebooks: [Kept]) -> Text {
  var earlier = List<(Edition, Sheet)>()
  for index, kept in notebooks {
    edition = day(index + 1)
    match kept {
      :earlier_begun => earlier.push((edition, Sheet.of([tick(:red, 1, 1)])))
      :earlier_wrong => earlier.push((edition, answer(day(9))))
      :earlier_right => earlier.push((edition, answer(edition)))
      else => {}
    }
  }

  var save = earlier_progress(earlier)
  for index, kept in notebooks {
    edition = day(index + 1)
    if kept is :hinted | :given_up { save.count_hint(edition) }
    if kept == :solved { save.keep(edition, answer(edition)) }
    if kept == :given_up { save.give_up(edition) }
  }

  json.encode(save)
}

// A browser has no lock on its storage, so any write at all could land on another tab's.
test "a tab that nobody touches never writes the save, whatever it finds or hears" (saves: Saves) {
  set_time_limit(3m)
  idle = open_apart(save_of(saves[0]), "/")
  for index, notebooks in saves {
    saved = save_of(notebooks)
    if index > 0 { idle.store(:local, "progress", saved) }
    idle.hide()
    wait(1m)
    idle.show()
    expect idle.stored(:local, "progress") == saved
  }
}

test "once there's room, a tab saves the moves that it couldn't, and keeps another tab's" {
  set_time_limit(2m)
  (tab, other) = (open_tab("/?shift=day&notebook=1"), open_tab("/?shift=night&notebook=7"))
  early: List<Text> = ["red-1-3", "red-2-1", "red-3-2"]
  tab.set_storage_full(true)
  click_cells(tab, early)
  tab.click("Dismiss")
  tab.set_storage_full(false)
  other.click(cell("red-1-1"))
  click_cells(tab, first_answer.filter(it => not early.has(it)))
  for each_tab in [tab, other] { each_tab.reload() }
  expect ticks(tab).size == 18 and seal(tab) == "Solved unaided" and ticks(other) == ["red-1-1"]
}

test "once there's room, a tab saves the hint and the giving up that it couldn't" {
  set_time_limit(2m)
  tab = open_tab("/?shift=day&notebook=2")
  tab.click(cell("red-1-1"))
  tab.visit("/?shift=day&notebook=1")
  other = open_tab("/?shift=night&notebook=7")
  tab.set_storage_full(true)
  for label in ["Hint", "Dismiss", "Logbook"] { tab.click(label) }
  give_up_notebook(tab, "Day 2")
  tab.click("Close the logbook")
  tab.set_storage_full(false)
  other.click(cell("red-1-1"))
  tab.click(cell("red-6-4"))
  for each_tab in [tab, other] { each_tab.reload() }
  expect read_logbook(tab)[1..] == ["No. 1, 1 of 18 cords, 1 hint"] and ticks(other) == ["red-1-1"]
}

type Step = tick(Bool) | cross | hint | undo | turn_page | fill_storage | make_room
type Turns = List<(Bool, Step)> where it.size <= 12

fn take_step(tab: BrowserTab, step: Step) {
  match step {
    :tick(is_first) => tab.click(cell(if is_first { "green-6-5" } else { "green-6-6" }))
    :cross => tab.right_click(cell("green-6-6"))
    :hint => for label in ["Hint", "Close the hint"] { tab.click(label) }
    :undo => tab.press_in("Logbook", "ctrl+z")
    :turn_page =>
      tab.click(if tab.is_visible("No. 1") { "Next notebook" } else { "Previous notebook" })
    :fill_storage => tab.set_storage_full(true)
    :make_room => tab.set_storage_full(false)
  }
}

fn stored_in(tab: BrowserTab) -> Progress {
  json.try_decode<Progress>(tab.stored(:local, "progress") else "\{}") else panic("a bad save")
}

// Plays two shifts in two tabs, and ends with a move in each once there's room.
fn saved_after(turns: [(Bool, Step)], browser: Str) -> List<(Sheet, Record)> {
  tabs = ["day", "night"].map(shift => open_tab("/?shift={shift}&notebook=1", browser: browser))
  tabs[0].click("Turn the bell off")
  for (is_first, step) in turns {
    take_step(tabs[if is_first { 0 } else { 1 }], step)
  }

  tabs[0].set_storage_full(false)
  for tab in tabs { tab.right_click(cell("red-1-1")) }
  saved = stored_in(tabs[0])
  editions =
    Shift.all.flat_map(shift => [Edition { shift, number: 1 }, Edition { shift, number: 2 }])
  editions.map(it => (saved.sheet(it), saved.record(it)))
}

test "whenever storage was full, the same is saved in the end as if it never had been" (
  turns: Turns,
) {
  set_time_limit(5m)
  expect saved_after(turns, "cramped")
    == saved_after(turns.filter(turn => turn.1 != :fill_storage), "roomy")
}
