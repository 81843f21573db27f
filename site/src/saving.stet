// Keeps the player's work in the browser, and holds on to it while that can't be done.
import json
import storage
import ./game
import ./progress { Progress }
import ./setter { Edition }

// The player's work as this tab knows it, with any that it hasn't been able to save. This file
// keeps it current, and calls `game.catch_up` after each change, whichever tab made it.
pub live progress = @backlog?.ours else @slot.value

const slot_key = "progress"
live slot = storage.slot(slot_key, Progress(), on.outside_change: game.catch_up())

// Once a save has failed, the slot neither takes another tab's value nor changes it. So until one
// succeeds, a backlog stands in for it, and hears other tabs by itself. `text` is what it last
// found in the browser, `base` is that decoded, and `ours` is `base` with the unsaved work.
data Backlog { text: Text?, base: Progress, ours: Progress }
var backlog: Backlog? = none
live other_tabs = storage.watch(slot_key, on.outside_change: hear_other_tabs())

// Whether the browser has the record of a notebook that `progress` says is solved.
pub fn is_win_saved(edition: Edition) -> Bool {
  match @backlog {
    some(backlog) => backlog.base.has_win_of(backlog.ours, edition)
    // If the save is replaced by text that can't be read, the slot goes on giving its last value,
    // which the browser no longer has.
    none => not @slot.is_unreadable
  }
}

// A browser has no lock on its storage, so this is only for what the player has just done. A tab
// that saved by itself could write over a move that's being made in another.
pub fn change(make_change: pure fn(edit Progress)) {
  merge_into_backlog()
  if edit @backlog is some(backlog) {
    make_change(edit backlog.ours)
    @slot.set(@progress)
    if not @slot.has_failed { @backlog = none }
  } else {
    @slot.change(make_change)
    if @slot.has_failed { start_backlog() }
  }

  game.catch_up()
}

fn start_backlog() {
  text = Storage.get(:local, slot_key)
  @backlog = Backlog { text, base: decoded(text) else Progress(), ours: @slot.value }
}

fn hear_other_tabs() {
  if @backlog is none { return }
  merge_into_backlog()
  game.catch_up()
}

// Takes in what other tabs have saved since the backlog last looked, if there's a backlog.
fn merge_into_backlog() {
  earlier = @backlog else return
  text = Storage.get(:local, slot_key)
  if text == earlier.text { return }
  @backlog = match decoded(text) {
    some(theirs) => Backlog {
      text,
      base: theirs,
      ours: Progress.merged(earlier.base, earlier.ours, theirs),
    }
    // The save has gone, perhaps to make room, so all that this tab has is unsaved.
    none => Backlog { text, base: Progress(), ours: earlier.ours }
  }
}

fn decoded(text: Text?) -> Progress? { json.try_decode<Progress>(try text) }
