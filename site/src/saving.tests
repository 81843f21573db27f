import json
import test_tabs { BrowserTab, open_blank_tab, wait }
import ./playing { cell, open_with_save, read_logbook, ticks }
import ./samples { answer, day, earlier_progress, earlier_save, tick }
import ./setter { Edition }
import ./sheet { Sheet }

with test_tabs

// Opens a tab that has its own copy of the save, as one does that has yet to hear of another's.
fn open_apart(saved: Str, address: Str) -> BrowserTab {
  tab = open_blank_tab(browser: "other")
  tab.store(:local, "progress", saved)
  tab.visit(address)
  tab
}

test "a tab that's checking earlier games doesn't erase a move or a hint that it hasn't heard of" {
  saved = earlier_save([(day(2), answer(day(2)))])
  tab = open_with_save(saved)
  idle = open_apart(saved, "/?shift=night&notebook=1")
  for target in ["Hint", cell("red-1-3")] { tab.click(target) }
  wait(1s)
  theirs = idle.stored(:local, "progress")
  if theirs != saved { tab.store(:local, "progress", theirs) }
  expect ticks(tab) == ["red-1-3"] and read_logbook(tab)[1] == "No. 1, 1 of 18 cords, 1 hint"
}

// What a save can hold of a notebook.
type Kept = nothing | earlier_begun | earlier_wrong | earlier_right | hinted | solved | given_up
type Saves = List<[Kept; 2]> where 1 <= it.size <= 3

fn save_of(notebooks: [Kept]) -> Text {
  var earlier = List<(Edition, Sheet)>()
  for index, kept in notebooks {
    edition = day(index + 1)
    match kept {
      :earlier_begun => earlier.push((edition, Sheet.of([tick(:red, 1, 1)])))
      :earlier_wrong => earlier.push((edition, answer(day(9))))
      :earlier_right => earlier.push((edition, answer(edition)))
      else => {}
    }
  }

  var save = earlier_progress(earlier)
  for index, kept in notebooks {
    edition = day(index + 1)
    if kept is :hinted | :given_up { save.count_hint(edition) }
    if kept == :solved { save.keep(edition, answer(edition)) }
    if kept == :given_up { save.give_up(edition) }
  }

  json.encode(save)
}

// A browser has no lock on its storage, so any write at all could land on another tab's.
test "a tab that nobody touches never writes the save, whatever it finds or hears" (saves: Saves) {
  set_time_limit(3m)
  idle = open_apart(save_of(saves[0]), "/")
  for index, notebooks in saves {
    saved = save_of(notebooks)
    if index > 0 { idle.store(:local, "progress", saved) }
    idle.hide()
    wait(1m)
    idle.show()
    expect idle.stored(:local, "progress") == saved
  }
}
